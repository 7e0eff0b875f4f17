// The coordinator, which is given the workers' reports and the time, and gives back orders.
import ./history { Action, Attempt, Decision, Origin }
import ./job { Job }
import ./ledger { Ledger, Output }
import ./messages { Letter, Order, Progress, Report }
import ./plan
import ./tuning { Tuning }

// What the coordinator knows of a worker.
data Member { attempt: Size? = none, heard_at: Duration = 0s }

data Waiting { piece: Size, origin: Origin }

pub type Coordinator {
  pub readonly tuning: Tuning,
  pub readonly ledger: Ledger,
  pub readonly attempts: List<Attempt> = [],
  pub readonly decisions: List<Decision> = [],
  crew: List<Member>,
  queue: Deque<Waiting>,
  outbox: List<Letter> = [],
  now: Duration = 0s,
}

pub fn Coordinator.new(job: Job, tuning: Tuning) -> Coordinator {
  var ledger = Ledger.new(job.frames), last_piece = 0
  for cut in plan.first_cuts(job, tuning.workers * tuning.pieces_per_worker) {
    last_piece = ledger.split(last_piece, cut)
  }

  // The largest pieces go first, so that the tail is made of small ones.
  var queue = List.filled_by(ledger.pieces.size, piece => Waiting { piece, origin: :planned })
  queue.sort_by(waiting => -job.work_in(ledger.pieces[waiting.piece].span))
  crew = List.filled(tuning.workers, Member {})
  Coordinator { tuning, ledger, crew, queue: Deque.of(queue) }
}

// Takes in the reports that have arrived, and returns the orders to send. It needs no timer, since
// there's nothing to decide unless some worker is answering, and such a worker reports regularly.
pub fn Coordinator.step(edit self, now: Duration, reports: [Report]) -> List<Letter> {
  @now = now
  for report in reports { @hear(report) }
  @abandon_the_long_silent()
  @hand_out_queue()
  replace(edit @outbox, [])
}

// Whether every frame is accepted, and every worker that's answering has reported what it spent.
pub fn Coordinator.is_done(self) -> Bool {
  @ledger.is_complete() and @crew.all(member => member.attempt is none or @is_silent(member))
}

fn Coordinator.is_silent(self, member: Member) -> Bool {
  @now - member.heard_at > @tuning.patience()
}

fn Coordinator.hear(edit self, report: Report) {
  worker = report.worker
  @crew[worker].heard_at = @now
  match report.news {
    :idle => {}
    :working(progress) => @attempts[@attempt_of(worker)].progress = progress
    :stopped(progress) => @settle(worker, progress)
    :finished(progress, output) => {
      @consider_output(output)
      @settle(worker, progress)
    }
  }
}

fn Coordinator.attempt_of(self, worker: Size) -> Size {
  @crew[worker].attempt else panic("a worker only reports on an attempt that it was given")
}

fn Coordinator.consider_output(edit self, output: Output) {
  edit attempt = @attempts[output.attempt]
  if @ledger.accept(attempt.piece, output) {
    attempt.fate = :won(@now)
  } else if attempt.fate is :running {
    panic("a racer converts exactly its piece")
  }
}

// Records what a worker's attempt spent in the end, and frees the worker.
fn Coordinator.settle(edit self, worker: Size, progress: Progress) {
  edit attempt = @attempts[@attempt_of(worker)]
  attempt.progress = progress
  attempt.is_settled = true
  @crew[worker].attempt = none
}

fn Coordinator.abandon_the_long_silent(edit self) {
  for worker in 0..@crew.size {
    member = @crew[worker]
    id = member.attempt else continue
    if not @is_silent(member) or @now - member.heard_at < @tuning.give_up_after { continue }
    if @attempts[id].fate is not :running { continue }

    piece = @attempts[id].piece
    @ledger.disqualify(piece, id)
    @attempts[id].fate = :abandoned
    @send(worker, :stop)
    @queue.push_front(Waiting { piece, origin: :retry })
    @record(id, :retry)
  }
}

fn Coordinator.hand_out_queue(edit self) {
  for worker in 0..@crew.size {
    if @crew[worker].attempt is not none or @is_silent(@crew[worker]) { continue }
    waiting = @queue.pop_front() else return
    @start(worker, waiting.piece, waiting.origin)
  }
}

fn Coordinator.start(edit self, worker: Size, piece: Size, origin: Origin) {
  span = @ledger.pieces[piece].span
  id = @ledger.enter(piece)
  progress = Progress { frame: span.start, effort: 0s }
  @attempts.push(Attempt { worker, piece, span, origin, started_at: @now, progress })
  @crew[worker].attempt = id
  @send(worker, :start(id, span))
}

fn Coordinator.send(edit self, worker: Size, order: Order) {
  @outbox.push(Letter { worker, order })
}

fn Coordinator.record(edit self, laggard: Size, action: Action) {
  @decisions.push(Decision { at: @now, laggard, span: @attempts[laggard].span, action })
}
