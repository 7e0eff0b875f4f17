// Runs the races between attempts at one piece, and pays for them.
//
// Each backup puts up a *stake*, which is a reservation in the budget for the piece's price.
// So a race has one stake for each attempt that will lose, and a loser always leaves with one.
part of coordinator

fn Coordinator.back_up(edit self, job: Job, id: Size, helper: Size) fails NoBackup {
  proved require identical(job, @job) and not @drain_has_begun(helper) and @is_measured(helper)
  proved require @is_running(id)

  piece = @attempts[id].piece
  price = @attempts[id].price
  rivals = @ledger.pieces[piece].racers.map(racer => @outlook(racer))
  prediction = @situation(job, helper).backup(price, rivals)
  if not @budget.can_afford(price) { fail NoBackup.over_budget }

  backup = @start(job, helper, piece, :backup)
  @record(id, :backup(backup, prediction))
}

fn Coordinator.is_raced(self, id: Size) -> Bool {
  @ledger.pieces[@attempts[id].piece].racers.size > 1
}

// Ends the race, with this attempt as the only one left.
fn Coordinator.stop_rivals(edit self, id: Size) {
  proved require @is_running(id)
  claim @is_running(id) and @attempts[id].piece == (old @attempts)[id].piece
  claim every racer in @ledger.pieces[@attempts[id].piece].racers { racer == id }

  piece = @attempts[id].piece
  racers = copy @ledger.pieces[piece].racers
  for place, rival in racers {
    invariant every later in place..racers.size {
      @is_running(racers[later]) and @attempts[racers[later]].piece == piece
    }

    invariant every racer in @ledger.pieces[piece].racers {
      racer == id or racers[place..].has(racer)
    }

    if rival != id { @lose(rival) }
  }
}

fn Coordinator.lose(edit self, id: Size) {
  proved require @is_running(id)
  claim @attempts.size == old @attempts.size and @attempts[id].fate is :lost
  claim every other, was in old @attempts {
    @attempts[other].piece == was.piece and (other == id or @attempts[other].fate == was.fate)
  }

  @ledger.disqualify(@attempts[id].piece, id)
  @attempts[id].fate = :lost
  @attempts[id].held_saves.clear()
  if @attempts[id].stake is none {
    racers = @ledger.pieces[@attempts[id].piece].racers
    backup = racers.first() else panic("an attempt only loses to another")
    @attempts[id].stake = @attempts[backup].stake.take()
  }

  @send(@attempts[id].worker, :stop)
}

fn Coordinator.consider_output(edit self, job: Job, id: Size, output: Output) {
  proved require identical(job, @job)
  claim @only_stopped_rivals_of(id, old self)

  if @attempts[id].fate is not :running { return }

  @stop_rivals(id)
  @accept_held_saves(job, @attempts[id].piece)
  if not @ledger.accept(@attempts[id].piece, output) { panic("a racer converts exactly its piece") }
  @attempts[id].fate = :won(@now)
}

// Frees a worker that has reported the end of its attempt.
fn Coordinator.settle(edit self, job: Job, worker: Size) {
  proved require identical(job, @job)

  id = @attempt_of(worker)
  match @attempts[id].fate {
    :running => panic("a worker only ends an attempt when it has finished or been stopped")
    :lost => {
      spent = @attempts[id].unsaved_effort(job, @tuning.setup)
      @budget.settle(@attempts[id].price, spent)
    }
    :won(_) | :abandoned => {}
  }

  @attempts[id].is_settled = true
  @crew[worker] = Member { speed: @crew[worker].speed, heard_at: @now, ended_at: @now }
}
