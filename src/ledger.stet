// The record of how the job is divided into pieces, which attempts are racing for each, and whose
// output was accepted. Nothing else can accept output, whatever the coordinator decides.
import ./job { Span }

// What an attempt made since it started, or since its last save. Attempts are numbered from 0, in
// the order that they start.
pub data Output { attempt: Size, span: Span, checksum: u64 }

pub data Piece {
  span: Span,
  racers: List<Size> = [],  // the attempts that may still win it
  accepted: Output? = none,
}

pub type Ledger {
  pub readonly frames: Size,
  pub readonly pieces: List<Piece>,
  pub readonly saves: List<Output> = [],  // the accepted ones, whose frames have left their pieces
  pub readonly open_count: Int,           // how many pieces have no accepted output
  pub readonly attempt_count: Size,
}
  // Every frame is in exactly one piece or save, and none of those has any other frames.
  claim every frame: Int {
    @pieces.count(piece => piece.span.has(frame)) + @saves.count(save => save.span.has(frame))
      == if 0 <= frame < @frames { 1 } else { 0 }
  }
  claim @open_count == @pieces.count(piece => piece.accepted is none)
  claim every piece in @pieces {
    if piece.accepted is some(output) { output.span == piece.span }
  }
  // A piece's racers are listed once each, oldest first.
  claim every piece in @pieces {
    every place, racer in piece.racers {
      racer < @attempt_count and every earlier in 0..place { piece.racers[earlier] < racer }
    }
  }
  // Accepted output is never replaced, and an attempt that has left a race never gets back in.
  claim every method { is_later_ledger(old self, self) }
  // There's no other way for output to be accepted.
  claim every method except [accept] {
    every id in 0..@pieces.size { @pieces[id].accepted == (old @pieces).get(id)?.accepted }
  }
  claim every method except [accept_save] { @saves == old @saves }

spec fn is_later_ledger(was: Ledger, now: Ledger) -> Bool {
  now.frames == was.frames
    and now.attempt_count >= was.attempt_count
    and now.pieces.size >= was.pieces.size
    and now.saves.size >= was.saves.size
    and (every place, save in was.saves { now.saves[place] == save })
    and every id in 0..was.pieces.size {
      was.pieces[id].accepted is none or now.pieces[id].accepted == was.pieces[id].accepted
    }
    and every id in 0..now.pieces.size {
      every attempt in now.pieces[id].racers {
        attempt >= was.attempt_count
          or (id < was.pieces.size and was.pieces[id].racers.has(attempt))
      }
    }
}

// Starts with one piece, whose id is 0, and which has all the frames.
pub fn Ledger.new(frames: Size) -> Ledger {
  require frames > 0
  claim result.frames == frames and result.pieces.all(piece => piece.accepted is none)

  whole = Piece { span: Span { start: 0, end: frames } }
  Ledger { frames, pieces: [whole], open_count: 1, attempt_count: 0 }
}

// Ends an open piece at `cut`, and returns the id of a new piece that has the rest of its frames.
pub fn Ledger.split(edit self, id: Size, cut: Size) -> Size {
  require id < @pieces.size, @pieces[id].accepted is none
  require @pieces[id].span.start < cut < @pieces[id].span.end

  span = @pieces[id].span
  @pieces[id].span = Span { start: span.start, end: cut }
  @pieces.push(Piece { span: Span { start: cut, end: span.end } })
  @open_count += 1
  @pieces.size - 1
}

// Enters a new attempt in the race for an open piece, and returns its number.
pub fn Ledger.enter(edit self, id: Size) -> Size {
  require id < @pieces.size, @pieces[id].accepted is none

  attempt = @attempt_count
  @attempt_count += 1
  @pieces[id].racers.push(attempt)
  attempt
}

pub fn Ledger.disqualify(edit self, id: Size, attempt: Size) {
  require id < @pieces.size
  claim not @pieces[id].racers.has(attempt)

  @pieces[id].racers.retain(racer => racer != attempt)
}

// Accepts the output if it's the first to come from one of the piece's racers, and has exactly the
// piece's frames. Returns whether it did.
pub fn Ledger.accept(edit self, id: Size, output: Output) -> Bool {
  require id < @pieces.size
  claim result
    == (old @pieces[id].accepted is none
      and (old @pieces[id].racers).has(output.attempt)
      and old @pieces[id].span == output.span)
  claim if result { @pieces[id].accepted == output } else { identical(self, old self) }
  claim every other in 0..@pieces.size {
    other == id or @pieces[other].accepted == (old @pieces)[other].accepted
  }

  edit piece = @pieces[id]
  if piece.accepted is not none or not piece.racers.has(output.attempt) { return false }
  if piece.span != output.span { return false }
  piece.accepted = output
  @open_count -= 1
  true
}

// Accepts the save if it's from an open piece's only racer, and has the piece's first frames but
// not all of them. The piece is then just the rest. Returns whether it did.
pub fn Ledger.accept_save(edit self, id: Size, save: Output) -> Bool {
  require id < @pieces.size
  claim result
    == (old @pieces[id].accepted is none
      and old @pieces[id].racers == [save.attempt]
      and old @pieces[id].span.start == save.span.start
      and old @pieces[id].span.end > save.span.end)
  claim if result { @saves == old @saves + [save] } else { identical(self, old self) }

  edit piece = @pieces[id]
  if piece.accepted is not none or piece.racers != [save.attempt] { return false }
  if save.span.start != piece.span.start or save.span.end >= piece.span.end { return false }
  piece.span = Span { start: save.span.end, end: piece.span.end }
  @saves.push(save)
  true
}

pub fn Ledger.is_complete(self) -> Bool { @open_count == 0 }

// Returns the accepted outputs, saves included, in the order of their frames.
pub fn Ledger.outputs(self) -> List<Output> {
  // Once the ledger is complete, they have every frame exactly once.
  claim if @is_complete() {
    every frame in 0..@frames { result.count(output => output.span.has(frame)) == 1 }
  }

  claim every output in result {
    @saves.has(output) or @pieces.any(piece => piece.accepted == output)
  }

  var outputs = @saves
  for id, piece in @pieces {
    invariant if @is_complete() {
      every frame: Int {
        outputs.count(output => output.span.has(frame))
          == @saves.count(save => save.span.has(frame))
            + @pieces[..id].count(each => each.span.has(frame))
      }
    }

    if piece.accepted is some(output) { outputs.push(output) }
  }

  outputs.sort_by(output => output.span.start)
  outputs
}
