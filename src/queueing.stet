// Hands out the pieces that nobody is working on, which are the planned ones and the retries.
part of coordinator

data Waiting { piece: Size, origin: Origin }

fn Coordinator.hand_out_queue(edit self, job: Job) {
  proved require identical(job, @job)

  if @queue.is_empty() { return }

  for worker in reverse @workers_for_queue() {
    waiting = @queue.pop_front() else return
    _ = @start(job, worker, waiting.piece, waiting.origin)
  }
}
