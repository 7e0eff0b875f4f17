// Decides which reports say something about a worker's speed, and updates its estimate from them.
part of coordinator

fn Coordinator.note_progress(edit self, worker: Size, sent_at: Duration, progress: Progress) {
  edit attempt = @attempts[@attempt_of(worker)]
  edit member = @crew[worker]

  // Neither a silence nor a wait at a promised cut says anything about a worker's speed now.
  may_have_waited =
    member.waits_at is some(effort) and attempt.progress.effort <= effort <= progress.effort
  if member.reported_at is some(before)
      and sent_at - before <= @tuning.patience()
      and not may_have_waited {
    work = progress.effort - attempt.progress.effort
    member.speed.observe(work, sent_at - before, @tuning.report_every)
  }

  member.reported_at = sent_at
  attempt.progress = progress
}

// As with progress, a timing that spans a silence says nothing about a worker's speed now.
fn Coordinator.note_timing(edit self, worker: Size, timing: Timing) {
  if timing.elapsed > @tuning.patience() { return }
  @crew[worker].speed.observe_idle(timing, @tuning.report_every)
}
