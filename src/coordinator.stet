// The coordinator, which is given the workers' reports and the time, and gives back orders.
// This file has its state, its steps and the way that attempts start. Each subject has a part.
import ./budget { Budget }
import ./forecast { Outlook, Speed }
import ./history { Action, Attempt, Decision, Origin }
import ./job { Job, Span, max_price, work_grows }
import ./ledger { Ledger, Output }
import ./messages { Letter, Order, Progress, Report, Timing }
import ./plan
import ./policy { DeadEnd, NoBackup, NoSplit, Situation, Split }
import ./tuning { Tuning }

part draining
part eligibility
part measuring
part queueing
part racing
part rescuing
part rules
part saving
part silences
part splitting

// What the coordinator knows of a worker.
data Member {
  attempt: Size? = none,
  speed: Speed = Speed.unmeasured(),
  heard_at: Duration = 0s,        // when its last report arrived
  reported_at: Duration? = none,  // when it sent the latest progress of its attempt
  ended_at: Duration = 0s,        // when it was last heard to end an attempt
  offer: Offer? = none,
  dead_end: DeadEnd? = none,            // the latest failure to find a split of its attempt
  waits_at: Duration? = none,           // the effort that takes it to the cut that it last promised
  left_alone_for: List<NoBackup> = [],  // the reasons that are already recorded for its attempt
}

pub type Coordinator {
  pub readonly tuning: Tuning,
  pub readonly ledger: Ledger,
  pub readonly budget: Budget,
  pub readonly attempts: List<Attempt> = [],
  pub readonly decisions: List<Decision> = [],
  pub readonly tail_start: Duration? = none,  // when a free worker first had nothing to do
  crew: List<Member>,
  queue: Deque<Waiting>,
  longer_silences: Map<Size, Duration> = Map(),  // by piece, in place of `give_up_after`
  departed: Set<Size> = Set(),                   // the workers that are silent for good
  outbox: List<Letter> = [],
  now: Duration = 0s,
  latency: Duration = 0s,            // how long the latest report took to arrive
  pub readonly job: ProofOnly<Job>,  // the job that every step has to be given
}
  claim every method {
    identical(@job, old @job) and identical(@tuning, old @tuning)
  }
  // However a range came about, it starts at an allowed cut.
  claim every piece in @ledger.pieces { @job.cuts.has(piece.span.start) }
  claim @attempts.size == @ledger.attempt_count
  claim every id in 0..@attempts.size { @ledger_agrees_with(id) }
  claim every piece in 0..@ledger.pieces.size { @attempts_agree_with(piece) }
  claim @queue_is_unstarted()
  claim every worker in 0..@crew.size { @holds_own_attempt(worker) }
  claim every owner in @crew {
    if owner.offer is some(offer) { @is_measured(offer.helper) }
  }
  claim every id in 0..@attempts.size { @is_staked_if_running(id) }
  claim every id in 0..@attempts.size { @holds_fair_saves(id) }
  claim every id in 0..@attempts.size { @starts_after_own_save(id) }
  claim every attempt in @attempts { has_true_prices(attempt, @job, @tuning.setup) }
  claim every method {
    every id, was in old @attempts { @attempts.get(id)?.first_frame == was.first_frame }
  }
  // The budget holds exactly what the losers spent or may yet spend, and the stakes of open races.
  claim @budget.limit == @tuning.budget
  claim @budget.committed.micros() == @attempts.sum(attempt => charge(attempt, @job, @tuning.setup))
  // An attempt that has lost or been abandoned stays so, and so it never wins.
  claim every method {
    @attempts.size >= old @attempts.size
      and every id, was in old @attempts { was.fate is :running or @attempts[id].fate == was.fate }
  }
  // Nor is another of its saves accepted, even one that was being held.
  claim every method {
    every save in @ledger.saves {
      (old @ledger).saves.has(save)
        or save.attempt >= old @attempts.size
        or (old self).is_running(save.attempt)
    }
  }
  // Only a report measures a worker.
  claim every method except [step, hear, note_progress, note_timing] {
    every worker: Int { @is_measured(worker) == (old self).is_measured(worker) }
  }
  // Only a report brings a save.
  claim every method except [step, hear, hear_save] {
    every save: Output {
      if @has_save(save) { (old self).has_save(save) }
    }
  }
  // Only a report changes what an attempt is taken to have spent.
  claim every method except [step, hear, note_progress, settle] {
    every id, was in old @attempts {
      id < @attempts.size
        and @attempts[id].progress == was.progress
        and @attempts[id].is_settled == was.is_settled
    }
  }

pub fn Coordinator.new(job: Job, tuning: Tuning) -> Coordinator {
  claim identical(result.job, job) and identical(result.tuning, tuning)
  claim every worker: Int { not result.is_measured(worker) }

  var ledger = Ledger.new(job.frames), last_piece = 0
  for cut in plan.first_cuts(job, tuning.workers * tuning.pieces_per_worker) {
    invariant every piece in ledger.pieces {
      piece.racers.is_empty() and piece.accepted is none and job.cuts.has(piece.span.start)
    }

    last_piece = ledger.split(last_piece, cut)
  }

  // The largest pieces go first, so that the tail is made of small ones.
  var queue = List.filled_by(ledger.pieces.size, piece => Waiting { piece, origin: :planned })
  queue.sort_by(waiting => -job.work_in(ledger.pieces[waiting.piece].span))
  crew = List.filled(tuning.workers, Member {})
  Coordinator {
    tuning,
    ledger,
    budget: Budget.new(tuning.budget),
    crew,
    queue: Deque.of(queue),
    job: proof_only(job),
  }
}

// Takes in the reports that have arrived, and returns the orders to send. It needs no timer, since
// there's nothing to decide unless some worker is answering, and such a worker reports regularly.
pub fn Coordinator.step(edit self, job: Job, now: Duration, reports: [Report]) -> List<Letter> {
  proved require identical(job, @job)
  claim never uses Ledger.split except [Coordinator.hear]
  claim never uses Ledger.accept except [Coordinator.hear]
  claim never uses Coordinator.hear_save except [Coordinator.hear]
  claim never uses Ledger.enter except [Coordinator.start]

  // Only a rival's output or a long silence puts an attempt out of its race, and so no drain does.
  claim never uses Ledger.disqualify except [
    Coordinator.consider_output,
    Coordinator.hear_save,
    Coordinator.abandon_the_long_silent,
  ]

  @now = now
  for report in reports { @hear(job, report) }
  @abandon_the_long_silent(job)
  @hand_out_queue(job)
  @rescue(job)
  replace(edit @outbox, [])
}

// Whether every frame is accepted, and every worker that's answering has reported what it spent.
pub fn Coordinator.is_done(self) -> Bool {
  @ledger.is_complete() and @crew.all(member => member.attempt is none or @is_silent(member))
}

fn Coordinator.hear(edit self, job: Job, report: Report) {
  proved require identical(job, @job)

  // A range is only split at the cut that its own worker has just promised, beyond its progress.
  claim before Ledger.split(_, piece, cut) {
    report.news is :promised(progress, promised)
      and cut == promised
      and progress.frame < cut
      and (old @crew)[report.worker].attempt is some(id)
      and piece == (old @attempts)[id].piece
  }

  // The only output that's accepted is this report's, and only if its sender is still in the race.
  claim before Ledger.accept(_, piece, output) {
    report.news is :finished(_, sent)
      and output == sent
      and (old @crew)[report.worker].attempt is some(id)
      and (old self).is_running(id)
      and piece == (old @attempts)[id].piece
  }

  // The same goes for a save that it holds or accepts.
  claim every save: Output {
    if @has_save(save) and not (old self).has_save(save) {
      report.news is :saved(_, sent)
        and save == sent
        and (old @crew)[report.worker].attempt == save.attempt
        and (old self).is_running(save.attempt)
    }
  }

  // What an attempt is taken to have spent is what its worker said, and is only final at its end.
  claim every id, was in old @attempts {
    if (old @crew)[report.worker].attempt == id and report.news.progress() is some(progress) {
      @attempts[id].progress == progress
        and @attempts[id].is_settled == (report.news is :finished(_, _) | :stopped(_))
    } else {
      @attempts[id].progress == was.progress and @attempts[id].is_settled == was.is_settled
    }
  }

  // A worker is only measured by a report of its own that covers some time.
  claim every other: Int {
    if @is_measured(other) and not (old self).is_measured(other) {
      other == report.worker and (old self).covers_time(report)
    }
  }

  worker = report.worker
  @latency = @now - report.sent_at
  @note_return(worker)
  @crew[worker].heard_at = @now
  if report.news.progress() is some(progress) { @note_progress(worker, report.sent_at, progress) }
  match report.news {
    :idle(timing) => @note_timing(worker, timing)
    :working(_) => {}
    :promised(progress, cut) => @hear_promise(job, worker, progress, cut)
    :refused(_) => @hear_refusal(worker)
    :saved(_, save) => @hear_save(job, @attempt_of(worker), save)
    :stopped(_) => @settle(job, worker)
    :finished(_, output) => {
      @consider_output(job, @attempt_of(worker), output)
      @settle(job, worker)
    }
  }
}

fn Coordinator.attempt_of(self, worker: Size) -> Size {
  @crew[worker].attempt else panic("a worker only reports on an attempt that it was given")
}

// Every attempt starts here, and a backup puts up its stake. Returns the attempt's number.
fn Coordinator.start(edit self, job: Job, worker: Size, piece: Size, origin: Origin) -> Size {
  proved require identical(job, @job) and piece < @ledger.pieces.size and not @is_queued(piece)
  proved require (origin is :backup) == not @ledger.pieces[piece].racers.is_empty()
  proved require @would_be_first(job, worker, piece)
  proved require @drains_allow(worker, origin)
  proved require origin is :planned | :retry or @is_measured(worker)
  proved require if origin is :backup {
    @budget.committed.micros() + true_price(@ledger.pieces[piece].span, job, @tuning.setup)
      <= @budget.limit.micros()
  }

  // The order goes to the worker that the prediction was for, and is for the same frames.
  claim @outbox
    == old @outbox + [Letter { worker, order: :start(result, (old @ledger).pieces[piece].span) }]

  span = @ledger.pieces[piece].span
  price = job.price(@tuning.setup, span)
  if origin is :backup { @budget.reserve(price) }
  id = @ledger.enter(piece)
  stake = if origin is :backup { id } else { none }
  progress = Progress { frame: span.start, effort: 0s }
  @attempts.push(Attempt {
    worker,
    piece,
    first_frame: span.start,
    span,
    price,
    whole_price: price,
    origin,
    started_at: @now,
    progress,
    stake,
  })

  @crew[worker].attempt = id
  @outbox.push(Letter { worker, order: :start(id, span) })
  id
}

fn Coordinator.send(edit self, worker: Size, order: Order) {
  proved require order is not :start(_, _)  // Only `start` may send that one.

  @outbox.push(Letter { worker, order })
}

fn Coordinator.record(edit self, laggard: Size, action: Action) {
  @decisions.push(Decision { at: @now, laggard, span: @attempts[laggard].span, action })
}
