// The terms that the coordinator's claims are written in, and what follows from those claims. None
// of this runs.
part of coordinator

spec fn Coordinator.is_running(self, id: Int) -> Bool {
  0 <= id < @attempts.size and @attempts[id].fate is :running
}

// A running attempt is in the race for exactly its range, a winner's output was accepted, and any
// other attempt is out of the race.
spec fn Coordinator.ledger_agrees_with(self, id: Int) -> Bool {
  attempt = @attempts.get(id) else return false
  piece = @ledger.pieces.get(attempt.piece) else return false
  match attempt.fate {
    :running => piece.racers.has(id) and piece.span == attempt.span and piece.accepted is none
    :won(_) => piece.racers.has(id) and piece.accepted?.attempt == id
    :lost | :abandoned => not piece.racers.has(id)
  }
}

// The ledger has no other racers, and accepted output is a winner's.
spec fn Coordinator.attempts_agree_with(self, piece_id: Int) -> Bool {
  piece = @ledger.pieces.get(piece_id) else return false
  (every id in piece.racers { id < @attempts.size and @attempts[id].piece == piece_id })
    and if piece.accepted is some(output) {
      piece.racers.has(output.attempt) and every id in piece.racers { id == output.attempt }
    }
}

// The saves that are held for an attempt are its own, and end at allowed cuts.
spec fn Coordinator.holds_fair_saves(self, id: Int) -> Bool {
  attempt = @attempts.get(id) else return false
  every save in attempt.held_saves { save.attempt == id and @job.cuts.has(save.span.end) }
}

// An attempt's range starts at its first frame, or else where an accepted save of its own ends.
spec fn Coordinator.starts_after_own_save(self, id: Int) -> Bool {
  attempt = @attempts.get(id) else return false
  attempt.span.start == attempt.first_frame
    or @ledger.saves.any(save => save.attempt == id and save.span.end == attempt.span.start)
}

// Whether this save is accepted, or is held and so may yet be.
spec fn Coordinator.has_save(self, save: Output) -> Bool {
  @ledger.saves.has(save)
    or (save.attempt < @attempts.size and @attempts[save.attempt].held_saves.has(save))
}

spec fn Coordinator.is_queued(self, piece: Int) -> Bool {
  @queue.items().any(waiting => waiting.piece == piece)
}

// Nobody is working on a queued piece, and none is queued twice.
spec fn Coordinator.queue_is_unstarted(self) -> Bool {
  queue = @queue.items()
  every place, waiting in queue {
    waiting.piece < @ledger.pieces.size
      and waiting.origin is :planned | :retry
      and @ledger.pieces[waiting.piece].racers.is_empty()
      and every earlier in 0..place { queue[earlier].piece != waiting.piece }
  }
}

spec fn Coordinator.holds_own_attempt(self, worker: Int) -> Bool {
  id = @crew.get(worker)?.attempt else return true
  id < @attempts.size and @attempts[id].worker == worker and not @attempts[id].is_settled
}

// Every attempt in a race has a stake, except the oldest.
spec fn Coordinator.is_staked_if_running(self, id: Int) -> Bool {
  attempt = @attempts.get(id) else return false
  piece = @ledger.pieces.get(attempt.piece) else return false
  if attempt.fate is :running {
    not attempt.is_settled and (attempt.stake is none) == (piece.racers.first() == id)
  }
}

// The most that an attempt at this span can spend, as Worker.step proves.
spec fn true_price(span: Span, job: Job, setup: Duration) -> Int {
  setup.micros() + job.work_between(span.start, span.end)
}

// The prices that an attempt keeps are never out of date. The bound shows that a loser's work,
// which is within its price, is far too small to have been clamped.
spec fn has_true_prices(attempt: Attempt, job: Job, setup: Duration) -> Bool {
  attempt.price.micros() == true_price(attempt.span, job, setup)
    and attempt.price <= max_price
    and attempt.whole_price.micros()
      == setup.micros() + job.work_between(attempt.first_frame, attempt.span.end)
}

// What an attempt had spent when it finished the last of its saves that was accepted.
spec fn saved_work(attempt: Attempt, job: Job, setup: Duration) -> Int {
  if attempt.span.start == attempt.first_frame { return 0 }
  setup.micros() + job.work_through(attempt.first_frame, attempt.span.start)
}

// A loser that hasn't reported its end may do all of its range.
spec fn waste(attempt: Attempt, job: Job, setup: Duration) -> Int {
  if attempt.fate is not :lost { return 0 }
  if attempt.is_settled {
    attempt.progress.effort.micros() - saved_work(attempt, job, setup)
  } else {
    true_price(attempt.span, job, setup)
  }
}

spec fn charge(attempt: Attempt, job: Job, setup: Duration) -> Int {
  is_open_stake = attempt.fate is :running and attempt.stake is not none
  if is_open_stake { true_price(attempt.span, job, setup) } else { waste(attempt, job, setup) }
}

// Whether this worker, starting at its own speed when an order sent now arrives, is predicted to
// finish all of this piece before every attempt that's running at it.
spec fn Coordinator.would_be_first(self, job: Job, worker: Size, piece: Size) -> Bool {
  every id, rival in @attempts {
    if rival.fate is :running and rival.piece == piece {
      work = 1us * true_price(@ledger.pieces[piece].span, job, @tuning.setup)
      worker < @crew.size
        and @now + @latency + @crew[worker].speed.time_for(work) < @predicted_finish(id)
    }
  }
}

// From the instant of its drain a worker gets no split or backup, and it only gets a queued piece
// if every worker is drained or has left.
spec fn Coordinator.drains_allow(self, worker: Size, origin: Origin) -> Bool {
  if @drain_has_begun(worker) {
    origin is :planned | :retry
      and every other in 0..@crew.size { @drain_has_begun(other) or @departed.has(other) }
  }
}

spec fn Coordinator.drain_has_begun(self, worker: Size) -> Bool {
  @tuning.drains.has(worker) and @now >= @tuning.drains[worker]
}

spec fn Coordinator.is_measured(self, worker: Int) -> Bool {
  0 <= worker < @crew.size and @crew[worker].speed.is_measured
}

// Whether a report is a timing of some length, or was sent later than its attempt's last one.
spec fn Coordinator.covers_time(self, report: Report) -> Bool {
  if report.news is :idle(timing) { return timing.elapsed > 0s }
  @crew.get(report.worker)?.reported_at is some(before) and before < report.sent_at
}

// Whether this attempt's worker has gone unheard for as long as its piece allows.
spec fn Coordinator.is_long_silent(self, id: Int) -> Bool {
  attempt = @attempts.get(id) else return false
  member = @crew.get(attempt.worker) else return false
  silence = @now - member.heard_at
  silence > @tuning.patience() and silence >= @allowed_silence(attempt.piece)
}

// Whether every attempt that was running still is or has won, apart from the rivals of this one.
spec fn Coordinator.only_stopped_rivals_of(self, id: Int, was: Coordinator) -> Bool {
  every other, attempt in was.attempts {
    if attempt.fate is :running and @attempts.get(other)?.fate is not some(:running | :won(_)) {
      other != id and was.is_running(id) and attempt.piece == was.attempts[id].piece
    }
  }
}

// Two running attempts only share a frame in a race, which only `start` can let an attempt join.
pub proof fn only_racers_overlap(run: Coordinator, a: Size, b: Size, frame: Int) {
  require run.is_running(a), run.is_running(b)
  require run.attempts[a].span.has(frame), run.attempts[b].span.has(frame)
  claim run.attempts[a].piece == run.attempts[b].piece

  prove run.ledger.pieces.count(piece => piece.span.has(frame)) <= 1
}

pub proof fn only_winners_and_saves_are_used(run: Coordinator) {
  claim every output in run.ledger.outputs() {
    run.ledger.saves.has(output)
      or (output.attempt < run.attempts.size and run.attempts[output.attempt].fate is :won(_))
  }
}

// An attempt is only ever started on its piece's frames, so none that's accepted is handed out
// again.
pub proof fn accepted_frames_are_not_in_hand(run: Coordinator, id: Size, frame: Int) {
  require run.is_running(id), run.attempts[id].span.has(frame)
  claim every output in run.ledger.outputs() { not output.span.has(frame) }

  prove run.ledger.pieces.count(piece => piece.span.has(frame)) == 1
}

pub proof fn waste_is_within_budget(run: Coordinator) {
  spec wasted = run.attempts.sum(attempt => waste(attempt, run.job, run.tuning.setup))
  claim wasted <= run.tuning.budget.micros()

  // This is the total that the report prints.
  claim if run.ledger.is_complete() { run.budget.committed.micros() == wasted }

  prove every attempt in run.attempts {
    true_price(attempt.span, run.job, run.tuning.setup) >= 0
  } by {
    work_grows(run.job, attempt.span.start, attempt.span.end)
  }

  prove if run.ledger.is_complete() {
    every id in 0..run.attempts.size { not run.is_running(id) }
  }
}
