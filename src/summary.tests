import time
import ./job_file
import ./samples { Spell }
import ./simulation
import ./trouble { Ailment, Health }
import ./tuning { Tuning }

// Describes a run in which worker 1 has film a, worker 2 has film b, and the films are alike.
fn describe_pair(shots: Str, troubles: Str) -> Text {
  file = job_file.parse("film a\nshots 10ms {shots}\nfilm b\nshots 10ms {shots}\n{troubles}", 2)
  tuning = Tuning { workers: 2, pieces_per_worker: 1, budget: 110ms }
  describe(
    file.job,
    file.troubles,
    simulation.run(file.job, tuning, file.troubles, 0s, (_, _) => {}),
  )
}

test "each end of a negotiation is described, in the film's own frames" {
  shots = "10 ".repeat(10)
  late = "slow 2 by 4 at 0s\nmute 2 at 1005ms for"
  expect describe_pair(shots, "{late} 200ms").contains("split at 50 (moved from 40) with worker 1")
  expect describe_pair(shots, "{late} 700ms").contains("split at 40 refused: no cut is left")
  expect describe_pair(shots, "{late} 100ms\nmute 1 at 1015ms").contains("split at 40 withdrawn")
}

test "a backup costs what the loser of its race spent" {
  lost = describe_pair("10", "slow 2 by 10 at 0s for 120ms")
  expect lost.contains("0.108s  backup on worker 1") and lost.contains(": it lost")
  expect lost.contains("Backups wasted 0.108s of a budget of 0.110s.")

  unheard = describe_pair("10", "mute 2 at 15ms")
  expect unheard.contains("<=0.110s  backup on worker 1") and unheard.contains(": it won")
  expect unheard.contains("Backups wasted at most 0.110s of a budget of 0.110s.")
}

type OneOfThree = Int where 0 <= it <= 2

// A row of the list of troubles, as a reader would take it.
data Listed { worker: Int, start: Duration, end: Duration, what: Text }

fn read_time(word: Str) -> Duration { time.parse_duration(word) else panic("not a time: {word}") }

fn read_row(row: Str) -> Listed {
  words = row.words().list()
  start = read_time(words[0])
  Listed {
    worker: (words[1].to_int() else panic("not a worker: {row}")) - 1,
    start,
    end: if words[2] == "good" { forever } else { start + read_time(words[2]) },
    what: words[3..].join(" "),
  }
}

// Tells from a second of a worker's behavior what's wrong with it, if anything.
fn symptoms(health: Health, now: Duration) -> List<Text> {
  work = health.work_between(now, now + 1s)
  if health.is_silent(now) {
    return [if work == 0s { "freezes" } else { "goes mute, but works on" }]
  }

  if work == 1s { [] } else { ["slows down {1s / work} times"] }
}

test "at every moment, the list has just the trouble that each worker really has" (
  drawn: List<(OneOfThree, OneOfThree, Spell)>,
) {
  ailments = [Ailment.frozen, :mute, :slow(4)]
  troubles = drawn.map(((worker, kind, spell)) => spell.to_trouble(worker, ailments[kind]))
  rows = trouble_table(troubles).lines()[1..].map(read_row)
  expect rows.map(row => (row.start, row.worker))
    == troubles.sorted_by(each => each.start).map(each => (each.start, Int(each.worker)))
  expect rows.all(row => row.start <= row.end)

  for worker in 0..3 {
    health = Health.of(troubles, worker)
    for now in List.filled_by(12, second => 1s * second) {
      listed = rows.filter(row => row.worker == worker and row.start <= now < row.end)
      expect listed.map(row => row.what) == symptoms(health, now)
    }
  }
}
