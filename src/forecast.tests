import ./samples { even_job, every_other_shot }

test "the first measurement that covers any time sets the estimate, down to the floor" {
  (work, expected) = each((8us, 1s), (1us, 8s), (0us, 1000s))
  var speed = Speed.unmeasured()
  speed.observe(0s, 0s, 1h)
  speed.observe_idle(Timing {}, 1h)
  expect not speed.is_measured

  if each(true, false) {
    speed.observe(work, 8us, 1h)
  } else {
    speed.observe_idle(Timing { work, elapsed: 8us }, 1h)
  }

  expect speed.is_measured and speed.time_for(1s) == expected
}

test "an estimate follows a change of speed within a few reports" {
  var speed = Speed.unmeasured()
  speed.observe(10ms, 10ms, 10ms)
  speed.observe(2ms, 10ms, 10ms)
  expect speed.time_for(600ms) == 1s
  for _ in 0..9 { speed.observe(2ms, 10ms, 10ms) }
  expect 4.9s < speed.time_for(1s) < 5s
  for _ in 0..10 { speed.observe(10ms, 10ms, 10ms) }
  expect 1s < speed.time_for(1s) < 1.001s
}

test "two reports at the same moment change nothing, and no worker is expected to take forever" {
  var speed = Speed.unmeasured()
  speed.observe(0s, 0s, 10ms)
  expect speed.time_for(1s) == 1s
  for _ in 0..2000 { speed.observe(0s, 1h, 1ms) }
  expect speed.time_for(1s) == 1000s
}

test "a finishing time counts the setup, the work left and any silence" {
  var half = Speed.unmeasured()
  half.observe(5ms, 10ms, 10ms)
  progress = Progress { frame: 24, effort: 50ms }
  outlook = Outlook {
    span: Span { start: 20, end: 50 },
    price: 310ms,
    progress,
    since: 1s,
    speed: half,
  }

  expect outlook.reaches(even_job(5), 10ms, 30) == 1s + 60ms * 2
  expect outlook.finish() == 1s + 260ms * 2
  expect outlook.after_silence(3s, 2s).finish() == 5s + 260ms * 2
}

test "a finishing time counts the saves that are still to be made, and none at either end" {
  job = even_job(10, every_other_shot)

  // It's 10ms into its save at frame 40.
  progress = Progress { frame: 40, effort: 220ms }
  outlook = Outlook {
    span: Span { start: 20, end: 80 },
    price: 10ms + 600ms + 30ms * 2,
    progress,
    since: 1s,
    speed: Speed.unmeasured(),
  }

  expect outlook.reaches(job, 10ms, 60) == 1s + 20ms + 200ms
  expect outlook.reaches(job, 10ms, 80) == 1s + 20ms + 200ms + 30ms + 200ms
  expect outlook.finish() == outlook.reaches(job, 10ms, 80)
}
