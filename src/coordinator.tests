// Small runs whose every step can be worked out by hand. simulation.tests has the generated ones.
import ./samples { even_job }
import ./simulation
import ./trouble { Ailment, Trouble }

fn run(shot_count: Size, tuning: Tuning, troubles: [Trouble]) -> Coordinator {
  simulation.run(even_job(shot_count), tuning, troubles, 0s, (_, _) => {})
}

fn trouble(worker: Size, ailment: Ailment, start: Duration, length: Duration? = none) -> Trouble {
  Trouble { worker, ailment, start, length }
}

// The first frame, the worker and the origin of each accepted piece.
fn Coordinator.winners(self) -> List<(Size, Size, Origin)> {
  @ledger.outputs().map(output => {
    attempt = @attempts[output.attempt]
    (output.span.start, attempt.worker, attempt.origin)
  })
}

const pair = Tuning { workers: 2, pieces_per_worker: 1 }

test "a range is retried once its worker has been silent for too long" {
  done = run(2, pair, [trouble(0, :frozen, 55ms)])
  expect done.winners() == [(0, 1, :retry), (10, 1, :planned)]
  expect done.decisions.map(decision => (decision.at, decision.action)) == [(1050ms, :retry)]
}

test "an abandoned attempt's output is refused, though it comes before the retry's" {
  done = run(2, pair, [trouble(0, :mute, 55ms, 1020ms)])
  expect done.attempts[0].fate == :abandoned and done.attempts[0].progress.frame == 10
  expect done.winners() == [(0, 1, :retry), (10, 1, :planned)]
}

test "a worker that comes back in time keeps its range" {
  done = run(2, pair, [trouble(0, :frozen, 55ms, 900ms)])
  expect done.winners() == [(0, 0, :planned), (10, 1, :planned)]
}

fn Coordinator.actions(self) -> List<Action> { @decisions.map(decision => decision.action) }

test "healthy workers with equal shares are left to it" { expect run(20, pair, []).decisions == [] }

test "a slow worker gives up most of what it has left" {
  // At 1010ms worker 0 is in frame 24, and it reaches frame 40 as worker 1 does the other 60.
  done = run(20, pair, [trouble(0, :slow(4), 0s)])
  expect done.winners() == [(0, 0, :planned), (40, 1, :split), (100, 1, :planned)]
  expect done.attempts[0].fate == :won(1640ms) and done.attempts[2].fate == :won(1620ms)

  unsplit = run(20, Tuning { ..pair, allows_splits: false }, [trouble(0, :slow(4), 0s)])
  expect unsplit.decisions == [] and unsplit.attempts[0].fate == :won(4040ms)
}

// Worker 0 is slow, and goes mute at full speed just before an offer to split at frame 40.
fn offer_answered_after(silence: Duration) -> Coordinator {
  run(20, pair, [trouble(0, :slow(4), 0s), trouble(0, :mute, 1005ms, silence)])
}

test "an owner that has passed the offered cut promises a later one" {
  done = offer_answered_after(200ms)
  expect done.actions()[0] is :split(_, 40, _) and done.attempts[2].span.start == 50
}

test "an owner that's in its last shot refuses, and keeps its range" {
  done = offer_answered_after(700ms)
  expect done.actions() == [:split_refused(40)]
  expect done.winners() == [(0, 0, :planned), (100, 1, :planned)]
}

test "a split is withdrawn if its helper has gone silent by the time of the promise" {
  troubles = [trouble(0, :slow(4), 0s), trouble(0, :mute, 1005ms, 100ms), trouble(1, :mute, 1015ms)]
  done = run(20, pair, troubles)
  expect done.actions() == [:split_withdrawn(40)]
  expect done.winners() == [(0, 0, :planned), (100, 1, :planned)]
}
