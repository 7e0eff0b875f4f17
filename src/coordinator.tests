// Small runs whose every step can be worked out by hand, and generated ones that look at the
// estimates of speed. simulation.tests has the other generated ones.
import random
import ./history { Fate }
import ./job { Shot }
import ./messages { News }
import ./samples { even_job, every_other_shot, trouble_for }
import ./simulation
import ./threads
import ./trouble { Ailment, Trouble }

fn run(shot_count: Size, tuning: Tuning, troubles: [Trouble]) -> Coordinator {
  simulation.run(even_job(shot_count), tuning, troubles, 0s, (_, _) => {})
}

// The first frame, the worker and the origin of each accepted piece.
fn Coordinator.winners(self) -> List<(Size, Size, Origin)> {
  @ledger.outputs().map(output => {
    attempt = @attempts[output.attempt]
    (output.span.start, attempt.worker, attempt.origin)
  })
}

const pair = Tuning { workers: 2, pieces_per_worker: 1 }

test "a range is retried once its worker has been silent for too long" {
  done = run(2, pair, [trouble_for(0, :frozen, 55ms)])
  expect done.winners() == [(0, 1, :retry), (10, 1, :planned)]
  expect done.interventions() == [:retry] and done.attempts[2].started_at == 1050ms
}

test "an abandoned attempt's output is refused, though it comes before the retry's" {
  done = run(2, pair, [trouble_for(0, :mute, 55ms, 1020ms)])
  expect done.attempts[0].fate == :abandoned and done.attempts[0].progress.frame == 10
  expect done.winners() == [(0, 1, :retry), (10, 1, :planned)]
}

test "an abandoned attempt's output is refused, though it bears the retry's number" {
  job = even_job(1)
  var coordinator = Coordinator.new(job, pair)
  _ = coordinator.step(job, 0s, [Report { worker: 0, sent_at: 0s, news: :idle(Timing {}) }])
  _ = coordinator.step(job, 1s, [Report { worker: 1, sent_at: 1s, news: :idle(Timing {}) }])
  expect coordinator.attempts.map(attempt => attempt.fate) == [:abandoned, :running]

  progress = Progress { frame: 10, effort: 110ms }
  output = Output { attempt: 1, span: Span { start: 0, end: 10 }, checksum: 0 }
  _ = coordinator.step(job, 1s, [
    Report { worker: 0, sent_at: 1s, news: :finished(progress, output) },
  ])
  expect coordinator.ledger.outputs() == []
}

test "a worker that comes back in time keeps its range" {
  done = run(2, pair, [trouble_for(0, :frozen, 55ms, 900ms)])
  expect done.winners() == [(0, 0, :planned), (10, 1, :planned)]
}

test "a range is finished though every attempt at it has a silence that's too long" {
  // For ten seconds the workers take turns to go unheard for 45ms, and an attempt takes 110ms.
  hiccups = List.filled_by(200, turn => trouble_for(turn % 2, :mute, 22ms + 50ms * turn, 45ms))
  done = run(1, Tuning { ..pair, give_up_after: 1ms }, hiccups)
  expect done.interventions() == [:retry] and done.winners() == [(0, 1, :retry)]
}

test "a retry is allowed twice the silence of a worker that came back, and no more otherwise" {
  trio = Tuning { ..pair, workers: 3 }
  second_death = trouble_for(1, :frozen, 1105ms)

  // Worker 0 was last heard at 50ms, and worker 1 at 1100ms.
  dead = run(1, trio, [trouble_for(0, :frozen, 55ms), second_death])
  expect dead.attempts.map(attempt => attempt.started_at) == [0s, 1050ms, 1100ms + 1s]
  back = run(1, trio, [trouble_for(0, :frozen, 55ms, 1495ms), second_death])
  expect back.attempts.map(attempt => attempt.started_at) == [0s, 1050ms, 1100ms + 3s]
}

fn Coordinator.actions(self) -> List<Action> { @decisions.map(decision => decision.action) }

fn Coordinator.interventions(self) -> List<Action> {
  @actions().filter(action => action is not :left_alone(_, _))
}

test "healthy workers with equal shares are left to it" { expect run(20, pair, []).decisions == [] }

test "a slow worker gives up most of what it has left" {
  // At 1010ms worker 0 is in frame 24, and it reaches frame 40 as worker 1 does the other 60.
  done = run(20, pair, [trouble_for(0, :slow(4), 0s)])
  expect done.winners() == [(0, 0, :planned), (40, 1, :split), (100, 1, :planned)]
  expect done.attempts[0].fate == :won(1640ms) and done.attempts[2].fate == :won(1620ms)

  unsplit = run(20, Tuning { ..pair, allows_splits: false }, [trouble_for(0, :slow(4), 0s)])
  expect unsplit.interventions() == [] and unsplit.attempts[0].fate == :won(4040ms)
}

// Worker 0 is slow, and goes mute at full speed just before an offer to split at frame 40.
fn offer_answered_after(silence: Duration) -> Coordinator {
  run(20, pair, [trouble_for(0, :slow(4), 0s), trouble_for(0, :mute, 1005ms, silence)])
}

test "an owner that has passed the offered cut promises a later one" {
  done = offer_answered_after(200ms)
  expect done.interventions()[0] is :split(_, 40, _) and done.attempts[2].span.start == 50
}

test "an owner that's in its last shot refuses, and keeps its range" {
  done = offer_answered_after(700ms)
  expect done.interventions() == [:split_refused(40)]
  expect done.winners() == [(0, 0, :planned), (100, 1, :planned)]
}

test "a split is withdrawn if its helper has gone silent by the time of the promise" {
  troubles = [
    trouble_for(0, :slow(4), 0s),
    trouble_for(0, :mute, 1005ms, 100ms),
    trouble_for(1, :mute, 1015ms),
  ]
  done = run(20, pair, troubles)
  expect done.interventions() == [:split_withdrawn(40)]
  expect done.winners() == [(0, 0, :planned), (100, 1, :planned)]
}

test "a helper is kept for its split, however long the answer takes to arrive" {
  slow_two = [trouble_for(0, :slow(4), 0s), trouble_for(1, :slow(4), 0s)]
  done = simulation.run(even_job(30), Tuning { ..pair, workers: 3 }, slow_two, 50ms, (_, _) => {})
  expect done.interventions().size >= 2
  expect done.interventions().all(action => action is :split(_, _, _))
}

test "a helper is free again as soon as its split is refused" {
  // The offer is made at 210ms. Worker 0 passes its last cut unheard, refuses at 215ms and then all
  // but stops, which is plain from its report at 230ms.
  troubles = [
    trouble_for(0, :slow(2), 0s),
    trouble_for(0, :mute, 205ms, 10ms),
    trouble_for(0, :slow(100), 215ms),
  ]
  done = run(4, Tuning { ..pair, budget: 210ms }, troubles)
  expect done.interventions()[0] == :split_refused(10) and done.attempts[2].origin == :backup
  expect done.attempts[2].started_at == 230ms
}

test "a split goes to the idle worker that's fastest by then, and allows for its speed" {
  // Workers 1 and 2 have finished by 1010ms, and slow down. Worker 0 is back at 1500ms, in frame 9.
  troubles = [
    trouble_for(0, :frozen, 100ms, 1400ms),
    trouble_for(1, :slow(10), 1100ms),
    trouble_for(2, :slow(2), 1100ms),
  ]
  done = run(30, Tuning { ..pair, workers: 3, give_up_after: 1h }, troubles)
  expect done.winners()[..2] == [(0, 0, :planned), (70, 2, :split)]
}

// With two shots, each worker has one, so nothing can be split. A backup's stake is 110ms.
const racing_pair = Tuning { ..pair, budget: 110ms }

test "a backup beats a slow worker, and the budget pays for what the loser did" {
  done = run(2, racing_pair, [trouble_for(0, :slow(10), 0s)])
  expect done.winners() == [(0, 1, :backup), (10, 1, :planned)]
  expect done.attempts[2].fate == :won(220ms) and done.attempts[0].fate == :lost
  expect done.budget.committed == 22ms
}

test "a backup loses if the laggard recovers" {
  done = run(2, racing_pair, [trouble_for(0, :slow(10), 0s, 120ms)])
  expect done.winners() == [(0, 0, :planned), (10, 1, :planned)]
  expect done.attempts[2].fate == :lost and done.budget.committed == 108ms
}

test "no backup starts if the budget can't pay for its worst case" {
  done = run(2, Tuning { ..racing_pair, budget: 110ms - 1us }, [trouble_for(0, :slow(10), 0s)])

  // The reason changes as the laggard nears its end, and each is recorded once.
  expect done.actions() == [
    :left_alone(:no_cut_left, :over_budget),
    :left_alone(:no_cut_left, :too_little_gain),
    :left_alone(:no_cut_left, :not_first),
  ]
}

test "no backup starts for a laggard that will still be first" {
  done = run(2, racing_pair, [trouble_for(0, :slow(10), 100ms)])
  expect done.actions() == [:left_alone(:no_cut_left, :not_first)]
}

test "no backup starts if its order would arrive too late for it to be first" {
  // Worker 0 will finish at 450ms. A backup that's ordered at 290ms would start at 350ms, and
  // finish at 460ms.
  done =
    simulation.run(even_job(2), racing_pair, [trouble_for(0, :slow(3), 0s)], 60ms, (_, _) => {})
  expect done.interventions() == []
}

test "no split is offered if agreeing on it would take longer than it saves" {
  // Worker 0 has 210ms to go when worker 1 is heard to be free, and three messages take 300ms.
  done = simulation.run(
    even_job(20),
    pair,
    [trouble_for(0, :slow(2), 700ms, 620ms)],
    100ms,
    (_, _) => {},
  )
  expect done.interventions() == [] and done.attempts[0].fate == :won(1620ms)
}

test "a loser that's never heard from keeps its whole stake" {
  done = run(2, racing_pair, [trouble_for(0, :mute, 15ms)])
  expect done.winners() == [(0, 1, :backup), (10, 1, :planned)]
  expect done.budget.committed == 110ms
}

test "a backup that goes silent gets a backup of its own" {
  trio = Tuning { ..pair, workers: 3, budget: 220ms }
  done = run(3, trio, [trouble_for(0, :frozen, 15ms), trouble_for(1, :frozen, 125ms)])
  expect done.attempts.map(attempt => attempt.worker) == [0, 1, 2, 1, 2]
  expect done.winners()[0] == (0, 2, :backup) and done.budget.committed == 220ms
}

test "a loser's output is refused when it comes after the winner's" {
  done = run(4, Tuning { ..pair, workers: 4, budget: 110ms }, [
    trouble_for(0, :mute, 15ms, 300ms),
    trouble_for(3, :frozen, 105ms, 400ms),  // This keeps the run going until worker 0 is back.
  ])
  expect done.attempts[0].is_settled and done.attempts[0].progress.frame == 10
  expect done.winners()[0] == (0, 1, :backup)
}

test "an unmeasured worker starts the tail, but gives no help and leaves nobody alone" {
  // Worker 1 only answers every 35ms, so each of its timings spans a silence.
  var troubles = List.filled_by(100, turn => trouble_for(1, :mute, 1us + 35ms * turn, 35ms - 1us))
  troubles.push(trouble_for(0, :slow(10), 0s))
  var job = Job.new()
  job.add_film("a", [4, 6].map(frames => Shot { frames, frame_cost: 10ms }))
  tuning = each(racing_pair, Tuning { ..pair, allows_splits: false })
  done = simulation.run(job, tuning, troubles, 0s, (_, _) => {})
  expect done.decisions == [] and done.tail_start == 0s and done.attempts[0].fate == :won(1100ms)
}

test "an unmeasured worker's own range can be raced or left alone" {
  troubles = [trouble_for(0, :frozen, 1ms)]
  expect run(1, racing_pair, troubles).winners() == [(0, 1, :backup)]
  expect run(1, pair, troubles).actions() == [:left_alone(:silent, :over_budget), :retry]
}

test "an unmeasured worker takes a retry ahead of one that's known to be slow" {
  troubles = [
    trouble_for(0, :frozen, 1ms),
    trouble_for(1, :slow(2), 0s),
    trouble_for(2, :frozen, 0s, 1s),
  ]
  done = run(1, Tuning { ..pair, workers: 3 }, troubles)
  expect done.winners() == [(0, 2, :retry)] and done.attempts[1].started_at == 1s
}

test "a worker that's never measured still finishes the job" {
  var troubles = List.filled_by(100, turn => trouble_for(1, :mute, 1us + 35ms * turn, 35ms - 1us))
  troubles.push(trouble_for(0, :frozen, 1ms))
  done = run(2, racing_pair, troubles)
  expect done.winners() == [(0, 1, :retry), (10, 1, :planned)]
  expect not done.crew[1].speed.is_measured
}

fn draining(tuning: Tuning, drains: [(Size, Duration)]) -> Tuning {
  Tuning { ..tuning, drains: Map.of_pairs(drains) }
}

test "a drained worker finishes its attempt, and gets no piece from the instant of its drain" {
  // Each worker's first piece is done at 110ms.
  tuning = Tuning { ..pair, pieces_per_worker: 2 }
  done = run(4, draining(tuning, [(0, each(1us, 110ms))]), [])
  expect done.winners()
    == [(0, 0, :planned), (10, 1, :planned), (20, 1, :planned), (30, 1, :planned)]

  later = run(4, draining(tuning, [(0, 110ms + 1us)]), [])
  expect later.attempts == run(4, tuning, []).attempts
}

test "a drained worker gives no help, starts no tail, and leaves nobody alone" {
  done = run(each(2, 20), draining(racing_pair, [(1, 50ms)]), [trouble_for(0, :slow(10), 0s)])
  expect done.decisions == [] and done.attempts.size == 2
  expect done.attempts[0].fate is :won(end) and done.tail_start == end
}

test "a drained worker's range is split, raced or retried like any other" {
  (shot_count, tuning, ailment) =
    each((20, pair, Ailment.slow(4)), (2, racing_pair, Ailment.slow(10)), (2, pair, Ailment.frozen))
  troubles = [trouble_for(0, ailment, 5ms)]
  done = run(shot_count, draining(tuning, [(0, 1ms)]), troubles)
  expect done.attempts.size == 3 and done.attempts == run(shot_count, tuning, troubles).attempts
}

test "a split is withdrawn if its helper is drained by the time of the promise" {
  troubles = [trouble_for(0, :slow(4), 0s), trouble_for(0, :mute, 1005ms, 100ms)]
  expect run(20, draining(pair, [(1, 1105ms)]), troubles).interventions() == [:split_withdrawn(40)]
  expect run(20, draining(pair, [(1, 1105ms + 1us)]), troubles).winners()[1] == (40, 1, :split)
}

test "when every worker is drained they still finish the queue, but give no help" {
  tuning = Tuning { ..pair, pieces_per_worker: 2, budget: 1h }
  done = run(8, draining(tuning, [(0, 0s), (1, 0s)]), [trouble_for(0, :slow(10), 0s)])
  expect done.attempts.map(attempt => attempt.worker) == [0, 1, 1, 1]
  expect done.ledger.is_complete() and done.decisions == [] and done.tail_start is none
}

test "a retry goes to a drained worker if the other is silent for good, and otherwise waits" {
  tuning = draining(pair, [(1, 50ms)])
  expect run(2, tuning, [trouble_for(0, :frozen, 55ms)]).winners()[0] == (0, 1, :retry)
  expect run(2, tuning, [trouble_for(0, :frozen, 55ms, 1m)]).winners()[0] == (0, 0, :retry)

  ended_by_another = [trouble_for(0, :frozen, 55ms), trouble_for(0, :slow(2), 1m)]
  expect run(2, tuning, ended_by_another).winners()[0] == (0, 0, :retry)
}

test "a retry stops waiting for a silent worker once that's drained too" {
  done = run(2, draining(pair, [(0, 5s), (1, 50ms)]), [trouble_for(0, :frozen, 55ms, 1m)])
  expect done.winners()[0] == (0, 1, :retry) and done.attempts[2].started_at == 5s
}

// With this, an attempt's saves are done after 240ms, 470ms and 700ms of work.
fn run_saving(shot_count: Size, tuning: Tuning, troubles: [Trouble]) -> Coordinator {
  simulation.run(even_job(shot_count, every_other_shot), tuning, troubles, 0s, (_, _) => {})
}

// The first frame and the attempt of each accepted output.
fn Coordinator.accepted(self) -> List<(Size, Size)> {
  @ledger.outputs().map(output => (output.span.start, output.attempt))
}

test "a lone attempt's saves are accepted as they arrive, and it goes on with no new setup" {
  done = run_saving(6, Tuning { workers: 1, pieces_per_worker: 1 }, [])
  expect done.accepted() == [(0, 0), (20, 0), (40, 0)]
  expect done.attempts[0].saved_at == 470ms and done.attempts[0].fate == :won(670ms)
}

test "a retry is for what wasn't saved, and the abandoned attempt's later saves are ignored" {
  tuning = Tuning { ..pair, allows_splits: false, give_up_after: 500ms }
  done = run_saving(12, tuning, [trouble_for(0, :mute, 255ms, 600ms)])
  expect done.attempts[0].fate == :abandoned and done.attempts[0].progress.frame == 60
  expect done.accepted()[..3] == [(0, 0), (20, 2), (40, 2)]
  expect done.attempts[0].unsaved_effort(even_job(12, every_other_shot), 10ms) == 670ms - 240ms
}

// Plays the part of the workers, for a job of one piece that has 80 frames. Worker 0 starts on it
// and then seems to stop, so each of the others gets a backup as soon as it's heard from.
type Race { job: Job, coordinator: Coordinator, now: Duration = 0s }

fn Race.new(racer_count: Size) -> Race {
  job = even_job(8, every_other_shot)
  tuning = Tuning { workers: 1, pieces_per_worker: 1, give_up_after: 1m, budget: 1h }
  var race = Race { job, coordinator: Coordinator.new(job, tuning) }
  race.coordinator.crew.grow_to(racer_count, Member {})
  for worker in 0..racer_count {
    race.now = 1s * worker
    race.hear(worker, :idle(Timing { work: 10ms, elapsed: 10ms }))
  }

  expect race.coordinator.ledger.pieces[0].racers.size == racer_count
  race
}

fn Race.hear(edit self, worker: Size, news: News) {
  _ = @coordinator.step(@job, @now, [Report { worker, sent_at: @now, news }])
}

// Each worker has the attempt with its own number.
fn Race.hear_save(edit self, worker: Size, point: Size) {
  progress = Progress { frame: point, effort: 10ms + 230ms * (point / 20) }
  save = Output { attempt: worker, span: Span { start: point - 20, end: point }, checksum: 0 }
  @hear(worker, :saved(progress, save))
}

fn Race.fates(self) -> List<Fate> { @coordinator.attempts.map(attempt => attempt.fate) }

test "in a race saves are held, and the winner's are accepted with its output" {
  var race = Race.new(2)
  for point in [20, 40, 60] { race.hear_save(0, point) }
  race.hear_save(1, 20)
  expect race.coordinator.accepted() == []

  output = Output { attempt: 0, span: Span { start: 60, end: 80 }, checksum: 0 }
  race.hear(0, :finished(Progress { frame: 80, effort: 900ms }, output))
  expect race.coordinator.accepted() == [(0, 0), (20, 0), (40, 0), (60, 0)]
}

test "when a racer is silent for too long, its held saves are dropped and the other's accepted" {
  var race = Race.new(2)
  for point in [20, 40] { race.hear_save(0, point) }
  race.hear_save(1, 20)
  race.now = 2m
  race.hear(1, :working(Progress { frame: 21, effort: 250ms }))
  expect race.fates() == [:lost, :running] and race.coordinator.accepted() == [(0, 1)]
  expect race.coordinator.attempts[1].saved_at == 2m

  // All that the loser did is waste.
  race.hear_save(0, 60)
  race.hear(0, :stopped(Progress { frame: 60, effort: 700ms }))
  expect race.coordinator.accepted() == [(0, 1)] and race.coordinator.budget.committed == 700ms
}

test "a backup overtakes an older rival at the first point that it saves first" {
  var race = Race.new(2)
  race.hear_save(0, 20)
  race.hear_save(1, 20)
  expect race.fates() == [:running, :running]

  race.hear_save(1, 40)
  expect race.fates() == [:lost, :running] and race.coordinator.accepted() == [(0, 1), (20, 1)]
  race.hear_save(0, 40)
  expect race.coordinator.accepted() == [(0, 1), (20, 1)]
}

test "a younger rival is never overtaken, and saves are held while any rival is left" {
  var race = Race.new(3)
  race.hear_save(1, 20)
  race.hear_save(1, 40)
  expect race.fates() == [:lost, :running, :running] and race.coordinator.accepted() == []

  for point in [20, 40, 60] { race.hear_save(2, point) }
  expect race.fates() == [:lost, :lost, :running]
  expect race.coordinator.accepted() == [(0, 2), (20, 2), (40, 2)]
}

test "one save overtakes each older rival that lacks it, and no other" {
  var race = Race.new(4)
  race.hear_save(0, 20)
  race.hear_save(3, 20)
  expect race.fates() == [:running, :lost, :lost, :running] and race.coordinator.accepted() == []
}

// One film that outlasts the test, and short ones that the other workers soon finish.
fn lopsided_job() -> Job {
  var job = even_job(1)
  job.add_film("short", [Shot { frames: 1, frame_cost: 3ms }])
  job.add_film("endless", [Shot { frames: 1, frame_cost: 1h }])
  job
}

test "an idle worker is judged at the speed that it has kept for twenty periods, even after a silence" (
  seed: Int,
) {
  var rng = random.new(seed)
  period = 1us * rng.between(1000, 20_000)
  steady_from = 1us * rng.below(30 * period.micros())
  steady_until = steady_from + period * 20
  silence = each(0s, period * rng.between(4, 40))

  // Anything may happen to a worker before its speed is steady. In the end they all freeze, which
  // stops the run.
  slowdowns = List.filled_by(4, _ => [1, 1, 2, 7, 1000][rng.below(5)])
  var troubles = List<Trouble>()
  for worker, slowdown in slowdowns {
    for _ in 0..rng.below(5) {
      ailment = [Ailment.frozen, :mute, :slow(3), :slow(1000)][rng.below(4)]
      start = steady_from / 100 * rng.below(100)
      if start < steady_from {
        troubles.push(trouble_for(worker, ailment, start, steady_from - start))
      }
    }

    if slowdown > 1 {
      troubles.push(trouble_for(worker, :slow(slowdown), steady_from))
    }

    if silence > 0s {
      troubles.push(
        trouble_for(worker, [Ailment.frozen, :mute][rng.below(2)], steady_until, silence)
      )
    }

    troubles.push(trouble_for(worker, :frozen, steady_until + silence + 1us))
  }

  tuning = Tuning { workers: 4, report_every: period, give_up_after: period * rng.between(4, 60) }
  on_threads = each(true, false)
  done = if on_threads {
    threads.run(lopsided_job(), tuning, troubles)
  } else {
    simulation.run(lopsided_job(), tuning, troubles, period / 2 * rng.below(8), (_, _) => {})
  }

  for worker, slowdown in slowdowns {
    // A thread may be woken late to finish a range, and then it hasn't been idle for long enough.
    has_just_finished = done.attempts.any(attempt => {
      attempt.worker == worker and attempt.fate is :won(at) and at > steady_from
    })

    if on_threads and has_just_finished { continue }
    expect (done.crew[worker].speed.ratio - 1.0 / F64(slowdown)).abs() <= 0.01
  }
}

test "from its first measurement, a worker whose speed has never changed is judged at that speed" (
  seed: Int,
) {
  var rng = random.new(seed)
  var job = even_job(rng.between(1, 6), each(none, every_other_shot))
  job.add_film("brief", [Shot { frames: 1, frame_cost: 1ms }])
  period = 10ms * rng.between(1, 20)
  tuning = Tuning {
    workers: rng.between(2, 6),
    pieces_per_worker: 1,
    setup: 5ms * rng.below(3),
    report_every: period,
    budget: 1h,
  }

  // They all freeze at one moment, which stops the run with the estimates as they then were.
  end = 1ms * rng.below(period.ms() * each(2, 10))
  slowdowns = List.filled_by(tuning.workers, _ => [1, 2, 7, 20, 1000][rng.below(5)])
  var troubles = List<Trouble>()
  for worker, slowdown in slowdowns {
    if slowdown > 1 { troubles.push(trouble_for(worker, :slow(slowdown), 0s)) }
    troubles.push(trouble_for(worker, :frozen, end))
  }

  // A worker that has promised a cut may have waited there, and then its progress measures nothing.
  var measured = Set<Int>(), promised = Set<Int>()
  done = simulation.run(job, tuning, troubles, 0s, (_, sent) => {
    :report(report) = sent else return
    worker = report.worker
    has_worked = (report.news.progress()?.effort else 0s) > 0s and not promised.has(worker)
    if has_worked or (report.news is :idle(timing) and timing.elapsed > 0s) { measured.add(worker) }
    if report.news is :promised(_, _) { promised.add(worker) }
  })

  for worker in measured {
    expect (done.crew[worker].speed.ratio - 1.0 / F64(slowdowns[worker])).abs() <= 0.0002
  }
}
