// Takes in saves. One is held for as long as its attempt has a rival, and is then accepted, which
// leaves the piece and the attempt with just the rest of the range.
part of coordinator

fn Coordinator.hear_save(edit self, job: Job, id: Size, save: Output) {
  proved require identical(job, @job)
  claim every other: Output {
    if @has_save(other) and not (old self).has_save(other) {
      other == save and save.attempt == id and (old self).is_running(id)
    }
  }

  claim @only_stopped_rivals_of(id, old self)

  if @attempts[id].fate is not :running { return }
  if save.attempt != id or not job.is_cut(save.span.end) {
    panic("a worker only saves its own attempt, at an allowed cut")
  }

  @attempts[id].held_saves.push(save)
  @overtake(id, save.span.end)
  @accept_held_saves(job, @attempts[id].piece)
}

// Each older rival whose save of this point hasn't arrived loses.
fn Coordinator.overtake(edit self, id: Size, point: Size) {
  proved require @is_running(id)

  racers = copy @ledger.pieces[@attempts[id].piece].racers
  for rival in racers {
    if rival < id and not @attempts[rival].has_saved(point) { @lose(rival) }
  }
}

// Does nothing unless just one attempt is left in the race for this piece.
fn Coordinator.accept_held_saves(edit self, job: Job, piece: Size) {
  proved require identical(job, @job)

  [id] = @ledger.pieces[piece].racers else return
  for save in replace(edit @attempts[id].held_saves, []) {
    if not @ledger.accept_save(piece, save) { panic("a racer saves its piece's frames in order") }
    @attempts[id].shorten(job, @tuning.setup, @ledger.pieces[piece].span)
    @attempts[id].saved_at = @now
  }
}
