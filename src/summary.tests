import ./job_file
import ./simulation
import ./tuning { Tuning }

// Describes a run in which worker 1 has film a, worker 2 has film b, and the films are alike.
fn describe_pair(shots: Str, troubles: Str) -> Text {
  file = job_file.parse("film a\nshots 10ms {shots}\nfilm b\nshots 10ms {shots}\n{troubles}", 2)
  tuning = Tuning { workers: 2, pieces_per_worker: 1, budget: 110ms }
  describe(
    file.job,
    file.troubles,
    simulation.run(file.job, tuning, file.troubles, 0s, (_, _) => {}),
  )
}

test "each end of a negotiation is described, in the film's own frames" {
  shots = "10 ".repeat(10)
  late = "slow 2 by 4 at 0s\nmute 2 at 1005ms for"
  expect describe_pair(shots, "{late} 200ms").contains("split at 50 (moved from 40) with worker 1")
  expect describe_pair(shots, "{late} 700ms").contains("split at 40 refused: no cut is left")
  expect describe_pair(shots, "{late} 100ms\nmute 1 at 1015ms").contains("split at 40 withdrawn")
}

test "a backup costs what the loser of its race spent" {
  lost = describe_pair("10", "slow 2 by 10 at 0s for 120ms")
  expect lost.contains("0.108s  backup on worker 1") and lost.contains(": it lost")
  expect lost.contains("Backups wasted 0.108s of a budget of 0.110s.")

  unheard = describe_pair("10", "mute 2 at 15ms")
  expect unheard.contains("<=0.110s  backup on worker 1") and unheard.contains(": it won")
  expect unheard.contains("Backups wasted at most 0.110s of a budget of 0.110s.")
}
