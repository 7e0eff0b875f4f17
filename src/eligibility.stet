// Says who may be given what. Each list of workers here has the best choice last.
part of coordinator

fn Coordinator.is_idle(self, worker: Size) -> Bool {
  @crew[worker].attempt is none and not @is_silent(@crew[worker])
}

fn Coordinator.is_free(self, worker: Size) -> Bool { @is_idle(worker) and not @is_drained(worker) }

// Whether it may be given a split or a backup. A worker that hasn't been measured may be far slower
// than the one that it would help.
fn Coordinator.may_help(self, worker: Size) -> Bool {
  @is_free(worker) and @crew[worker].speed.is_measured
}

fn Coordinator.free_workers(self) -> List<Size> {
  claim every worker in result { not @drain_has_begun(worker) }

  @candidates(worker => @is_free(worker))
}

fn Coordinator.workers_for_help(self) -> List<Size> {
  claim every worker in result { not @drain_has_begun(worker) and @is_measured(worker) }

  @candidates(worker => @may_help(worker))
}

// The job has to finish as long as one worker answers, even if that one is drained.
fn Coordinator.workers_for_queue(self) -> List<Size> {
  if @has_only_drained_workers() {
    @candidates(worker => @is_idle(worker))
  } else {
    @free_workers()
  }
}

// Returns the eligible workers that aren't kept for a split.
fn Coordinator.candidates(self, is_eligible: fn(Size) -> Bool) -> List<Size> {
  claim every worker in result { is_eligible(worker) }

  kept = @kept_helpers()
  var workers = List<Size>()
  for worker in reverse 0..@crew.size {
    if is_eligible(worker) and not kept.has(worker) { workers.push(worker) }
  }

  // Positive floats are in the same order as their bits, which are quicker to sort.
  workers.sort_by_int(worker => Int(@crew[worker].speed.ratio.bits()))
  workers
}

// A helper is kept idle until its offer is answered, or the owner finishes or goes silent.
fn Coordinator.kept_helpers(self) -> List<Size> {
  @crew.filter_map(owner => if @is_silent(owner) { none } else { owner.offer?.helper })
}
