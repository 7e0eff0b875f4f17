fn output(attempt: Size, start: Size, end: Size) -> Output {
  Output { attempt, span: Span { start, end }, checksum: u64(attempt) }
}

test "the first racer to finish wins, and the other's output is refused" {
  var ledger = Ledger.new(10)
  first = ledger.enter(0)
  backup = ledger.enter(0)
  expect ledger.accept(0, output(backup, 0, 10))
  expect not ledger.accept(0, output(first, 0, 10))
  expect ledger.is_complete() and ledger.outputs() == [output(backup, 0, 10)]
}

test "an attempt that was disqualified can't win, even if it finishes first" {
  var ledger = Ledger.new(10)
  attempt = ledger.enter(0)
  ledger.disqualify(0, attempt)
  expect not ledger.accept(0, output(attempt, 0, 10))
  expect not ledger.is_complete()
}

test "after a split, only output for the new ranges is accepted" {
  var ledger = Ledger.new(10)
  owner = ledger.enter(0)
  last = ledger.split(0, 7)
  middle = ledger.split(0, 4)
  expect not ledger.accept(0, output(owner, 0, 10))
  expect not ledger.accept(last, output(owner, 7, 10))
  expect ledger.accept(0, output(owner, 0, 4))
  expect ledger.accept(last, output(ledger.enter(last), 7, 10))
  expect not ledger.is_complete()
  expect ledger.accept(middle, output(ledger.enter(middle), 4, 7))
  expect ledger.is_complete()
  expect ledger.outputs() == [output(0, 0, 4), output(2, 4, 7), output(1, 7, 10)]
}

test "a save's frames are finished for good, and its piece is just the rest" {
  var ledger = Ledger.new(10)
  owner = ledger.enter(0)
  expect ledger.accept_save(0, output(owner, 0, 4))
  expect not ledger.accept_save(0, output(owner, 0, 4))
  expect not ledger.accept_save(0, output(owner, 5, 7))
  expect not ledger.accept_save(0, output(owner, 4, 10))
  ledger.disqualify(0, owner)
  expect not ledger.accept_save(0, output(owner, 4, 7))

  retry = ledger.enter(0)
  expect not ledger.accept(0, output(retry, 0, 10))
  expect ledger.accept(0, output(retry, 4, 10))
  expect ledger.is_complete() and ledger.outputs() == [output(owner, 0, 4), output(retry, 4, 10)]
}

test "no save is accepted during a race" {
  var ledger = Ledger.new(10)
  first = ledger.enter(0)
  backup = ledger.enter(0)
  expect not ledger.accept_save(0, output(each(first, backup), 0, 4))
  ledger.disqualify(0, first)
  expect ledger.accept_save(0, output(backup, 0, 4))
}
