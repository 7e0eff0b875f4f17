// Says who may be given what.
part of coordinator

fn Coordinator.is_idle(self, worker: Size) -> Bool {
  @crew[worker].attempt is none and not @is_silent(@crew[worker])
}

// Returns the workers that can be given something to do, with the best choice last.
fn Coordinator.free_workers(self, including_drained: Bool = false) -> List<Size> {
  claim including_drained or every worker in result { not @drain_has_begun(worker) }

  kept = @kept_helpers()
  var free = List<Size>()
  for worker in reverse 0..@crew.size {
    if not @is_idle(worker) or kept.has(worker) { continue }
    if including_drained or not @is_drained(worker) { free.push(worker) }
  }

  // Positive floats are in the same order as their bits, which are quicker to sort.
  free.sort_by_int(worker => Int(@crew[worker].speed.ratio.bits()))
  free
}
