// Keeps track of drains. eligibility.stet says what a drained worker may still be given.
part of coordinator

fn Coordinator.is_drained(self, worker: Size) -> Bool {
  @tuning.drains.get(worker) is some(drained_at) and drained_at <= @now
}

// Notes that a worker is silent for good, which reports can't tell from a long silence.
pub fn Coordinator.note_departure(edit self, worker: Size) { @departed.add(worker) }

fn Coordinator.has_only_drained_workers(self) -> Bool {
  claim result
    == every worker in 0..@crew.size { @drain_has_begun(worker) or @departed.has(worker) }

  for worker in 0..@crew.size {
    if not @is_drained(worker) and not @departed.has(worker) { return false }
  }

  true
}

// Returns when a drained worker could be switched off, or none if the end of its last attempt
// hasn't been heard.
pub fn Coordinator.switch_off_time(self, worker: Size) -> Duration? {
  require @tuning.drains.has(worker)

  member = @crew[worker]
  if member.attempt is none { max(@tuning.drains[worker], member.ended_at) } else { none }
}
