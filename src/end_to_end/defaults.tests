// The defaults that follow a worker's share.
import server/scenarios
import ../main { expect_simulation, run_simulation, with_tool }

test "the defaults are as README.md works them out" with scenarios {
  lopsided = "film a\nshots 1s 1 1 1 1 1 1 1 93"
  three_films = "film a\nshots 1s 50 50\nfilm b\nshots 1s 5\nfilm c\nshots 1s 5"
  (films, options, defaults) = each(
    (lopsided, "--setup 10s --pieces 9", "--report-every 450ms --give-up-after 90s"),
    (lopsided, "--setup 10s --pieces 1", "--report-every 300ms --give-up-after 60s"),
    (three_films, "--setup 10s --pieces 1", "--report-every 350ms --give-up-after 70s"),
    ("film a\nshots 1ms 1", "--setup 10ms", "--report-every 5ms --give-up-after 100ms"),
  )
  with_tool(() => {
    job = "{films}\nfreeze 1 at 1ms"
    result = run_simulation(job, "-w 2 {options}")
    expect result.stdout.contains("retry")
    expect result == run_simulation(job, "-w 2 {options} {defaults}")
  })
}

test "the defaults suit the longest job, and one that's nearly all setup" with scenarios {
  with_tool(() => {
    longest = run_simulation("film a\nshots 1y 5 5", "-w 1 --troubles 9")
    expect longest.stdout.contains("Finished 315360000.000s of work")

    shots = " 1".repeat(1000)
    tiny = run_simulation(
      "film a\nshots 1us{shots}",
      "-w 1 --pieces 1000 --setup 1m --troubles 0 --latency 0s",
    )
    expect tiny.stdout.contains("Finished 0.001s of work on 1 worker in 60000.001s")
  })
}

test "a worker's share counts the setups of pieces that weren't planned" with scenarios {
  job = "film a\nshots 1s 1 1 1 1 1 1 1 93\nfreeze 1 at 1ms"
  expected = """
        AT  WORKER   FOR  TROUBLE
    0.001s       1  good  freezes

    FILM  FRAMES  WORKER  STARTED  FINISHED  AS
    a       0-99       2  90.450s  200.450s  retry

         AT  WORKER  FILM  FRAMES        COST  DECISION
     1.800s       1  a       0-99      0.000s  left alone: it's silent, and a backup would gain too little
    10.350s       1  a       0-99      0.000s  left alone: it's silent, and a backup is over the budget
    90.450s       1  a       0-99  <=110.000s  retry: silent for too long

    FILM  FRAMES  CHECKSUM
    a        100  e0476f840edce1c8

    Finished 100.000s of work on 2 workers in 200.450s, with a tail of 200.450s.
    Backups wasted 0.000s of a budget of 10.000s.

    """
  expect_simulation(job, "-w 2 --setup 10s", expected)
}
