import crc
import random
import ./audit
import ./conversion { convert_frames }
import ./job { Shot }
import ./samples { even_job, trouble_for }
import ./save_points { SaveSettings }
import ./trouble { Ailment }

test "four healthy workers each convert a quarter" {
  job = even_job(16)
  done = run(job, Tuning { workers: 4, pieces_per_worker: 2 }, [], 0s, (_, _) => {})
  outputs = done.ledger.outputs()
  expect outputs.map(output => output.span.start) == [0, 20, 40, 60, 80, 100, 120, 140]
  expect outputs.map(output => done.attempts[output.attempt].worker) == [0, 1, 2, 3, 0, 1, 2, 3]
  expect outputs.all(
    output => output.checksum == convert_frames(output.span.start, output.span.end)
  )
  expect done.attempts[3].fate == :won(210ms) and done.attempts[7].fate == :won(420ms)
}

test "each message takes the latency to arrive" {
  done = run(even_job(1), Tuning { workers: 1 }, [], 3ms, (_, _) => {})

  // The worker says that it's there, gets its order, and sends its output.
  expect done.attempts[0].fate == :won(3ms + 3ms + 110ms + 3ms)
}

test "a run ends unfinished when every worker is silent for good" {
  troubles = [trouble_for(0, :frozen, 50ms), trouble_for(1, :mute, 150ms)]
  done = run(even_job(4), Tuning { workers: 2 }, troubles, 0s, (_, _) => {})
  expect not done.ledger.is_complete() and done.ledger.outputs().size == 1
}

// A small run in which everything is drawn: some workers die, and messages may take longer than a
// shot, so that many of them cross.
fn draw_case(edit rng: random.Rng) -> audit.Case {
  films = List.filled_by(rng.between(1, 3), _ => List.filled_by(rng.between(1, 20), _ => {
    Shot { frames: rng.between(1, 8), frame_cost: 1ms * rng.between(1, 9) }
  }))

  tuning = Tuning {
    workers: rng.between(1, 7),
    pieces_per_worker: rng.between(1, 3),
    setup: 2ms * rng.below(4),
    report_every: 1ms * rng.between(3, 12),
    give_up_after: 30ms * rng.below(15),
    allows_splits: rng.chance(0.8),
    budget: [0ms, 50ms, 200ms, 1h][rng.below(4)],
  }

  troubles = List.filled_by(rng.below(10), _ => Trouble {
    worker: rng.below(tuning.workers),
    ailment: [Ailment.frozen, :mute, :slow(3), :slow(12)][rng.below(4)],
    start: 1ms * rng.below(300),
    length: if rng.chance(0.2) { none } else { 1ms * rng.between(1, 300) },
  })

  audit.Case { films, tuning, troubles, latency: [0ms, 1ms, 7ms, 30ms][rng.below(4)] }
}

// It takes a sudden spurt for an owner to pass an offered cut, so here worker 0 keeps lurching.
fn draw_lurching_case(edit rng: random.Rng) -> audit.Case {
  var case = draw_case(edit rng), start = 0s
  case.tuning.allows_splits = true
  case.latency = 1ms * rng.between(3, 15)
  while start < 2s {
    length = 1ms * rng.between(20, 80)
    case.troubles.push(trouble_for(0, :slow(12), start, length))
    start += length + 1ms * rng.between(5, 30)
  }

  case
}

// Saves may come at every cut or hardly at all, and may be free or take longer than a shot.
fn draw_save_settings(edit rng: random.Rng) -> SaveSettings {
  SaveSettings {
    interval: [1ms, 20ms, 50ms, 150ms][rng.below(4)],
    cost: [0ms, 1ms, 6ms, 40ms][rng.below(4)],
  }
}

fn draw_saving_case(edit rng: random.Rng) -> audit.Case {
  case = if rng.chance(0.3) { draw_lurching_case(edit rng) } else { draw_case(edit rng) }
  audit.Case { ..case, save_settings: draw_save_settings(edit rng) }
}

test "the rules hold in any run with saves" (seed: Int) {
  var rng = random.new(seed)
  for _ in 0..7 { _ = audit.check_run(draw_saving_case(edit rng)) }
}

test "the rules hold in any run" (seed: Int) {
  var rng = random.new(seed)
  for _ in 0..5 { _ = audit.check_run(draw_case(edit rng)) }
  for _ in 0..2 { _ = audit.check_run(draw_lurching_case(edit rng)) }
}

// Any of the workers may be drained, or all of them, and some from the start.
fn draw_draining_case(edit rng: random.Rng) -> audit.Case {
  var case = draw_saving_case(edit rng)
  if rng.chance(0.5) { case.save_settings = none }
  chance = [0.3, 0.6, 1.0][rng.below(3)]
  for worker in 0..case.tuning.workers {
    if not rng.chance(chance) { continue }
    case.tuning.drains[worker] = if rng.chance(0.1) { 0s } else { 1ms * rng.below(400) }
  }

  case
}

test "the rules hold in any run with drains" (seed: Int) {
  var rng = random.new(seed)
  for _ in 0..7 { _ = audit.check_run(draw_draining_case(edit rng)) }
}

test "with drains and no troubles, every attempt wins" (seed: Int) {
  var rng = random.new(seed)
  for _ in 0..20 {
    case = draw_draining_case(edit rng)
    done = run(case.job(), case.tuning, [], case.latency, (_, _) => {})
    expect done.ledger.is_complete() and done.attempts.all(attempt => attempt.fate is :won(_))
  }
}

test "the drawn runs have every kind of decision and ending" {
  var rng = random.new(1), printed = ""
  saves = each(false, true)
  for index in 0..800 {
    var case = if index < 400 { draw_case(edit rng) } else { draw_lurching_case(edit rng) }
    if saves { case.save_settings = draw_save_settings(edit rng) }
    printed.add(audit.check_run(case) else "unfinished")
  }

  splits = ["with worker", "moved from", "refused", "withdrawn"]
  backups = ["it won", "it lost", "it was abandoned", "over the budget", "wouldn't be first"]
  others = ["retry:", "<=", "at most", "unfinished"]
  for words in splits[..] + backups + others { expect printed.contains(words) }
  expect printed.contains(" saved\n") == saves
}

// Any list of troubles runs out in the end, so a job that waits for that would still pass the
// audit.
test "a job ends while every worker keeps going silent and coming back" (seed: Int) {
  var rng = random.new(seed)
  var case = draw_case(edit rng)
  case.tuning.give_up_after = 10ms * rng.below(6)
  case.troubles.clear()
  shortest = rng.between(1, 100)
  for worker in 0..case.tuning.workers {
    var start = 0s
    while start < 1m {
      start += 1ms * rng.between(20, 100)
      length = 1ms * rng.between(shortest, 100)
      case.troubles.push(trouble_for(worker, [Ailment.frozen, :mute][rng.below(2)], start, length))
      start += length
    }
  }

  case.save_settings = each(none, draw_save_settings(edit rng))
  done = run(case.job(), case.tuning, case.troubles, case.latency, (_, _) => {})
  expect done.ledger.is_complete() and last_win(done) < 1m
  _ = audit.check_run(case)
}

test "with no troubles nobody is found to lag and no split falls through, however slow the messages are" (
  seed: Int,
) {
  var rng = random.new(seed)
  saves = each(false, true)
  for _ in 0..20 {
    var case = draw_case(edit rng)
    case.troubles.clear()
    case.latency = 1ms * rng.below(100)
    if saves { case.save_settings = draw_save_settings(edit rng) }
    printed = audit.check_run(case) else panic("healthy workers finish")
    for words in ["left alone", "backup on", "retry", "refused", "withdrawn"] {
      expect not printed.contains(words)
    }
  }
}

// These three catch a change in what the audit leaves open, such as who wins a tie or why a worker
// is left alone. They were taken from this program's own output, so they don't show that it's
// right. Only pin them afresh when a rule changes.
test "a checksum pins the reports of 1,000 runs with no troubles, saves or drains" {
  var rng = random.new(2), printed = ""
  for _ in 0..1000 {
    case = audit.Case { ..draw_case(edit rng), troubles: [] }
    printed.add(audit.check_run(case) else panic("healthy workers finish"))
  }

  expect crc.crc32(0, printed) == 2_238_175_136
}

test "a checksum pins the reports of 600 runs with troubles, and no saves or drains" {
  var rng = random.new(3), printed = ""
  for _ in 0..300 {
    printed.add(audit.check_run(draw_case(edit rng)) else "unfinished")
    printed.add(audit.check_run(draw_lurching_case(edit rng)) else "unfinished")
  }

  expect crc.crc32(0, printed) == 536_518_698
}

test "a checksum pins the reports of 400 runs with troubles and saves, and no drains" {
  var rng = random.new(4), printed = ""
  for _ in 0..400 {
    printed.add(audit.check_run(draw_saving_case(edit rng)) else "unfinished")
  }

  expect crc.crc32(0, printed) == 1_105_061_989
}

// With speeds that never change, predictions should come true. This judges the decisions by what
// happens, and not by the forecasts that they were made from.
test "with steady speeds, a backup beats its rivals, and help never makes a job later" (seed: Int) {
  var rng = random.new(seed)
  var job = Job.new(each(none, draw_save_settings(edit rng)))
  workers = rng.between(2, 5)
  for film in 0..each(workers, rng.between(1, workers - 1)) {
    job.add_film("film {film}", List.filled_by(rng.between(1, 5), _ => {
      Shot { frames: rng.between(10, 20), frame_cost: 10ms }
    }))
  }

  // Any other worker starts on nothing, or on far less than a report period's work.
  for film in 0..rng.between(0, workers - job.films.size) {
    job.add_film("brief {film}", [Shot { frames: 1, frame_cost: 100us }])
  }

  slowest = [6, 30][rng.below(2)]
  var troubles =
    List.filled_by(workers, worker => trouble_for(worker, :slow(rng.between(2, slowest)), 0s))

  _ = troubles.remove(rng.below(workers))

  setup = 10ms * rng.below(2)
  plain = Tuning { workers, pieces_per_worker: 1, setup, report_every: 5ms, allows_splits: false }

  // With no budget, no backup can make up for a bad split.
  helpful = Tuning { ..plain, allows_splits: true, budget: each(0s, 1h) }
  latency = each(0ms, 10ms, 60ms, 250ms)
  alone = run(job, plain, troubles, latency, (_, _) => {})
  helped = run(job, helpful, troubles, latency, (_, _) => {})

  // A backup may still lose to a later one, on a faster worker that wasn't free at the time.
  for id, attempt in helped.attempts {
    winner = helped.ledger.pieces[attempt.piece].accepted else panic("the job is complete")
    if attempt.origin is :backup { expect winner.attempt >= id }
  }

  expect last_win(helped) <= last_win(alone)
}

fn last_win(done: Coordinator) -> Duration {
  var last = 0s
  for attempt in done.attempts {
    if attempt.fate is :won(at) { last = max(last, at) }
  }

  last
}
