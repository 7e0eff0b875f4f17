// The coordinator, which is given the workers' reports and the time, and gives back orders.
import ./job { Job }
import ./ledger { Ledger, Output }
import ./messages { Letter, Progress, Report }
import ./plan
import ./tuning { Tuning }

pub type Fate = running | won(at: Duration)

pub data Attempt {
  worker: Size,
  piece: Size,
  started_at: Duration,
  progress: Progress,
  fate: Fate = :running,
}

// What the coordinator knows of a worker.
data Member { attempt: Size? = none }

pub type Coordinator {
  pub readonly tuning: Tuning,
  pub readonly ledger: Ledger,
  pub readonly attempts: List<Attempt> = [],
  crew: List<Member>,
  queue: Deque<Size>,  // the pieces that are waiting for a worker
  outbox: List<Letter> = [],
}

pub fn Coordinator.new(job: Job, tuning: Tuning) -> Coordinator {
  var ledger = Ledger.new(job.frames), last_piece = 0
  for cut in plan.first_cuts(job, tuning.workers * tuning.pieces_per_worker) {
    last_piece = ledger.split(last_piece, cut)
  }

  // The largest pieces go first, so that the tail is made of small ones.
  var queue = List<Size>.filled_by(ledger.pieces.size, piece => piece)
  queue.sort_by(piece => -job.work_in(ledger.pieces[piece].span))
  crew = List.filled(tuning.workers, Member {})
  Coordinator { tuning, ledger, crew, queue: Deque.of(queue) }
}

// Takes in the reports that have arrived, and returns the orders to send.
pub fn Coordinator.step(edit self, now: Duration, reports: [Report]) -> List<Letter> {
  for report in reports { @hear(now, report) }
  @hand_out_queue(now)
  replace(edit @outbox, [])
}

pub fn Coordinator.is_done(self) -> Bool { @ledger.is_complete() }

fn Coordinator.hear(edit self, now: Duration, report: Report) {
  match report.news {
    :idle => {}
    :working(progress) => @attempts[@attempt_of(report.worker)].progress = progress
    :finished(progress, output) => {
      @attempts[output.attempt].progress = progress
      @crew[report.worker].attempt = none
      @accept(now, output)
    }
  }
}

fn Coordinator.attempt_of(self, worker: Size) -> Size {
  @crew[worker].attempt else panic("a worker only reports on an attempt that it was given")
}

fn Coordinator.accept(edit self, now: Duration, output: Output) {
  edit attempt = @attempts[output.attempt]
  if not @ledger.accept(attempt.piece, output) { panic("a racer converts exactly its piece") }
  attempt.fate = :won(now)
}

fn Coordinator.hand_out_queue(edit self, now: Duration) {
  for worker in 0..@crew.size {
    if @crew[worker].attempt is none { @start(now, worker, @queue.pop_front() else return) }
  }
}

fn Coordinator.start(edit self, now: Duration, worker: Size, piece: Size) {
  span = @ledger.pieces[piece].span
  attempt = @ledger.enter(piece)
  progress = Progress { frame: span.start, effort: 0s }
  @attempts.push(Attempt { worker, piece, started_at: now, progress })
  @crew[worker].attempt = attempt
  @outbox.push(Letter { worker, order: :start(attempt, span) })
}
