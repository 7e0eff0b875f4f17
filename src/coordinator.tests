// Small runs whose every step can be worked out by hand. simulation.tests has the generated ones.
import ./samples { even_job }
import ./simulation
import ./trouble { Ailment, Trouble }

fn run(shot_count: Size, tuning: Tuning, troubles: [Trouble]) -> Coordinator {
  simulation.run(even_job(shot_count), tuning, troubles, 0s, (_, _) => {})
}

fn trouble(worker: Size, ailment: Ailment, start: Duration, length: Duration? = none) -> Trouble {
  Trouble { worker, ailment, start, length }
}

// The first frame, the worker and the origin of each accepted piece.
fn Coordinator.winners(self) -> List<(Size, Size, Origin)> {
  @ledger.outputs().map(output => {
    attempt = @attempts[output.attempt]
    (output.span.start, attempt.worker, attempt.origin)
  })
}

const pair = Tuning { workers: 2, pieces_per_worker: 1 }

test "a range is retried once its worker has been silent for too long" {
  done = run(2, pair, [trouble(0, :frozen, 55ms)])
  expect done.winners() == [(0, 1, :retry), (10, 1, :planned)]
  expect done.decisions.map(decision => (decision.at, decision.action)) == [(1050ms, :retry)]
}

test "an abandoned attempt's output is refused, though it comes before the retry's" {
  done = run(2, pair, [trouble(0, :mute, 55ms, 1020ms)])
  expect done.attempts[0].fate == :abandoned and done.attempts[0].progress.frame == 10
  expect done.winners() == [(0, 1, :retry), (10, 1, :planned)]
}

test "a worker that comes back in time keeps its range" {
  done = run(2, pair, [trouble(0, :frozen, 55ms, 900ms)])
  expect done.winners() == [(0, 0, :planned), (10, 1, :planned)]
}
