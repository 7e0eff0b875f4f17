// Notices silent workers, and gives up their attempts after too long. A piece that's left with no
// attempt is queued for a retry.
part of coordinator

fn Coordinator.is_silent(self, member: Member) -> Bool {
  @now - member.heard_at > @tuning.patience()
}

fn Coordinator.allowed_silence(self, piece: Size) -> Duration {
  @longer_silences.get(piece) else @tuning.give_up_after
}

// A worker that answers after all was given up too soon. Its piece's later attempts are allowed
// twice that silence, or else silences that keep coming could restart the piece for ever.
fn Coordinator.note_return(edit self, worker: Size) {
  attempt = @attempts[@crew[worker].attempt else return]
  if attempt.fate is not :abandoned { return }

  silence = @now - @crew[worker].heard_at
  @longer_silences[attempt.piece] = max(@allowed_silence(attempt.piece), silence * 2)
}

fn Coordinator.abandon_the_long_silent(edit self, job: Job) {
  proved require identical(job, @job)
  claim before Coordinator.lose(run, id) { run.is_long_silent(id) }
  claim before Coordinator.abandon(run, id) { run.is_long_silent(id) }
  claim never uses Ledger.disqualify except [Coordinator.lose, Coordinator.abandon]

  for worker in 0..@crew.size {
    member = @crew[worker]
    id = member.attempt else continue
    if not @is_silent(member) or @attempts[id].fate is not :running { continue }
    if @now - member.heard_at < @allowed_silence(@attempts[id].piece) { continue }

    if @is_raced(id) {
      @lose(id)
      @accept_held_saves(job, @attempts[id].piece)
    } else {
      @abandon(id)
    }
  }
}

fn Coordinator.abandon(edit self, id: Size) {
  proved require @is_running(id) and not @is_raced(id)

  piece = @attempts[id].piece
  @ledger.disqualify(piece, id)
  @attempts[id].fate = :abandoned
  @queue.push_front(Waiting { piece, origin: :retry })
  @send(@attempts[id].worker, :stop)
  @record(id, :retry)
}
