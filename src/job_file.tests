import random
import ./job { Film, Span }

test "films are laid end to end, with a cut at each shot" {
  text = "# Two films\nfilm a\n  shots 2ms 10 5 # calm\n\n  shots 1s 1\r\nfilm b\nshots 1us 4"
  job = parse(text, 1).job
  expect job.films == [
    Film { name: "a", span: Span { start: 0, end: 16 } },
    Film { name: "b", span: Span { start: 16, end: 20 } },
  ]
  expect job.cuts == [0, 10, 15, 16] and job.work == 1s + 30ms + 4us
}

test "troubles can be scripted" {
  text = "slow 1 by 8 at 1s for 2s\nfilm a\nshots 1s 1\nfreeze 3 at 0s\nmute 2 at 5ms for 1m"
  expect parse(text, 3).troubles == [
    Trouble { worker: 0, ailment: :slow(8), start: 1s, length: 2s },
    Trouble { worker: 2, ailment: :frozen, start: 0s, length: none },
    Trouble { worker: 1, ailment: :mute, start: 5ms, length: 1m },
  ]
}

test "a drain may come anywhere, and isn't a trouble" {
  file = parse("drain 3 at 20m\nfilm a\ndrain 1 at 0s # now\nshots 1s 1\ndrain 2 at 10y", 3)
  expect file.drains == Map.of_pairs([(0, 0s), (1, ten_years), (2, 20m)])
  expect file.troubles == [] and file.job.frames == 1
}

test "the film whose saves take the job past ten years is the one that's refused" {
  text = "film a\nshots 1h 1\nfilm b\nshots 1h 87598 1"
  expect parse(text, 1, SaveSettings { interval: 1h, cost: 0s }).job.work == ten_years
  expect parse(text, 1, SaveSettings { interval: 1h, cost: 1us }) fails InvalidLine {
    line_number: 3,
    problem: :too_much_work,
  }
}

fn problem_in(text: Str) -> (Int, Problem)? {
  _ = parse(text, 3) catch e { return (e.line_number, e.problem) }
  none
}

test problem_in {
  ""                                       => (1, :no_films)
  "reel a"                                 => (1, :unknown_line)
  "film"                                   => (1, :bad_film)
  "film a b"                               => (1, :bad_film)
  "film a\u{1b}"                           => (1, :bad_film)
  "shots 1ms 1"                            => (1, :shots_before_film)
  "film a\nfilm b\nshots 1ms 1"            => (1, :empty_film)
  "film a\nshots 1ms 1\nfilm a"            => (3, :repeated_film)
  "film a\nshots 1ms"                      => (2, :bad_shots)
  "film a\nshots 0ms 1"                    => (2, :bad_shots)
  "film a\nshots -1ms 1"                   => (2, :bad_shots)
  "film a\nshots fast 1"                   => (2, :bad_shots)
  "film a\nshots 1ms 4 0"                  => (2, :bad_shots)
  "film a\nshots 1ms -4"                   => (2, :bad_shots)
  "film a\nshots 1ms 99999999999999999999" => (2, :bad_shots)
  "film a\nshots 1000h 9999999999999999"   => (1, :too_much_work)
  "slow 1 at 1s"                           => (1, :bad_slowdown)
  "slow 1 by 1 at 1s"                      => (1, :bad_slowdown)
  "slow 1 by 1001 at 1s"                   => (1, :bad_slowdown)
  "slow 1 by 2"                            => (1, :bad_slowdown)
  "mute"                                   => (1, :bad_silence)
  "mute 1 at -1s"                          => (1, :bad_silence)
  "mute 1 at 11y"                          => (1, :bad_silence)
  "freeze 1 at 1s for 0s"                  => (1, :bad_silence)
  "freeze 0 at 1s"                         => (1, :no_such_worker)
  "freeze 4 at 1s"                         => (1, :no_such_worker)
  "drain"                                  => (1, :bad_drain)
  "drain 1"                                => (1, :bad_drain)
  "drain 1 in 1s"                          => (1, :bad_drain)
  "drain 1 at -1s"                         => (1, :bad_drain)
  "drain 1 at 11y"                         => (1, :bad_drain)
  "drain 1 at 1s for 1s"                   => (1, :bad_drain)
  "drain 0 at 1s"                          => (1, :no_such_worker)
  "drain 4 at 1s"                          => (1, :no_such_worker)
  "drain all at 1s"                        => (1, :no_such_worker)
  "drain 1 at 1s\ndrain 01 at 1s"          => (2, :repeated_drain)
}

// How a number is written in each unit, and that unit's nanoseconds.
const spellings: List<(Text, Int)> = [
  ("#ns", 1),
  ("#us", 1000),
  ("+#µs", 1000),
  ("0ms#usec", 1000),
  ("#ms", 1_000_000),
  ("#s", 1_000_000_000),
  ("PT#S", 1_000_000_000),
  ("#m", 60_000_000_000),
  ("PT#M", 60_000_000_000),
  ("#h", 3_600_000_000_000),
  ("#d", 86_400_000_000_000),
  ("#w", 604_800_000_000_000),
  ("#y", 31_536_000_000_000_000),
]

test "however a frame's cost is written, it's exact, or rounded down from 1ms up, or refused" (
  seed: Int,
) {
  var rng = random.new(seed)
  for (spelling, unit) in spellings {
    // The number is `digits / scale`, and is at or very near a multiple of 500ns.
    places = rng.between(1, 24)
    var scale: i128 = 1
    for _ in 0..places { scale *= 10 }
    near = 500 * [rng.between(1, 9), rng.between(1, 3000), 2000][rng.below(3)]
    digits = max(scale * i128(near) / i128(unit) + i128([0, 0, 1, -1][rng.below(4)]), 1)
    fraction = "{digits % scale}".pad_start(places, '0')
    cost = spelling.replace("#", "{digits / scale}.{fraction}")

    text = "film a\nshots {cost} 10"
    micros = Int(digits * i128(unit) / (scale * 1000))
    if micros >= 1000 or digits * i128(unit) % (scale * 1000) == 0 {
      expect parse(text, 1).job.work == 10us * micros
    } else {
      expect parse(text, 1) fails InvalidLine { line_number: 2, .. }
    }
  }
}

fn frame_cost(word: Str) -> Duration {
  (parse("film a\nshots {word} 1", 1) catch e { fail e.problem }).job.work
}

test "a frame's cost may have several parts, and only their sum has to be whole" {
  for word in ["2.us", ".002ms", "1.5us500ns", "0.0000005ms1.9995us", "P0DT0H0.000002S"] {
    expect frame_cost(word) == 2us
  }

  expect frame_cost("0.9999995ms0.0006us") == 1ms and frame_cost("P0.000000000625D") == 54us
  for word in ["1us500ns", "0.5us", "1ns", "0.1ns", "999.9999us", "1.{"0".repeat(100)}1us"] {
    expect frame_cost(word) fails :fractional_cost
  }

  for word in ["0", "0.0us", "-1.5us", "1.5", "11y"] { expect frame_cost(word) fails :bad_shots }
}

test "other times are rounded down" {
  file = parse("film a\nshots 1s 1\nmute 1 at 1.5us for 2.9us\ndrain 1 at 999ns", 1)
  expect file.troubles == [Trouble { worker: 0, ailment: :mute, start: 1us, length: 2us }]
  expect file.drains[0] == 0s
}

test "any short time that std reads is read as the same time, or refused" (seed: Int) {
  var rng = random.new(seed)
  units =
    "y year years w week weeks d day days h hr hour hours m min minute minutes s sec second seconds"
      + " ms msec us usec µs μs ns W WT D DT H M S"
  names = units.words().list()
  for _ in 0..200 {
    var word: Text = ["", "", "+", "-", "P", "PT"][rng.below(6)]
    for _ in 0..rng.between(1, 3) {
      word.add(["0", "0.", ".0", "2000", "0.5", "0.000000000625"][rng.below(6)])
      word.add(names[rng.below(names.size)])
    }

    cost = frame_cost(word) catch _ { continue }
    expect time.parse_duration(word) == cost
  }
}
