// How the estimates of the workers' speeds decide who is given what.
import server/scenarios
import ../main { expect_simulation, run_simulation, simplified, with_tool }

test "a worker that has recovered while it's idle is given a backup" with scenarios {
  job = """
    film a
    shots 1s 10
    film b
    shots 10ms 5
    slow 2 by 10 at 0s for 1s
    slow 1 by 8 at 3s
    """
  expected = """
        AT  WORKER     FOR  TROUBLE
    0.000s       2  1.000s  slows down 10 times
    3.000s       1    good  slows down 8 times

    FILM  FRAMES  WORKER  STARTED  FINISHED  AS
    a        0-9       2   3.050s   13.050s  backup
    b        0-4       2   0.000s    0.500s  planned

        AT  WORKER  FILM  FRAMES    COST  DECISION
    3.050s       1  a        0-9  4.256s  backup on worker 2, to finish at 13.050s and not 15.483s: it won

    FILM  FRAMES  CHECKSUM
    a         10  17f83a0e41d4520c
    b          5  d661ffcc85c4887e

    Finished 10.050s of work on 2 workers in 13.050s, with a tail of 12.550s.
    Backups wasted 4.256s of a budget of 20.100s.

    """
  expect_simulation(job, simplified("-w 2 --budget 200"), expected)
}

test "a backup passes over a worker that has slowed down while it's idle" with scenarios {
  job = "film a\nshots 1s 10\nslow 2 by 10 at 500ms\nslow 1 by 8 at 3s"
  expected = """
        AT  WORKER   FOR  TROUBLE
    0.500s       2  good  slows down 10 times
    3.000s       1  good  slows down 8 times

    FILM  FRAMES  WORKER  STARTED  FINISHED  AS
    a        0-9       3   3.050s   13.050s  backup

        AT  WORKER  FILM  FRAMES    COST  DECISION
    3.050s       1  a        0-9  4.256s  backup on worker 3, to finish at 13.050s and not 15.483s: it won

    FILM  FRAMES  CHECKSUM
    a         10  17f83a0e41d4520c

    Finished 10.000s of work on 3 workers in 13.050s, with a tail of 13.050s.
    Backups wasted 4.256s of a budget of 20.000s.

    """
  expect_simulation(job, simplified("-w 3 --budget 200"), expected)
}

test "no backup starts if the only idle worker has become too slow to be first" with scenarios {
  job = "film a\nshots 1s 10\nslow 2 by 10 at 500ms\nslow 1 by 8 at 3s"
  expected = """
        AT  WORKER   FOR  TROUBLE
    0.500s       2  good  slows down 10 times
    3.000s       1  good  slows down 8 times

    FILM  FRAMES  WORKER  STARTED  FINISHED  AS
    a        0-9       1   0.000s   59.000s  planned

        AT  WORKER  FILM  FRAMES    COST  DECISION
    3.050s       1  a        0-9  0.000s  left alone: no cut is left, and a backup wouldn't be first

    FILM  FRAMES  CHECKSUM
    a         10  17f83a0e41d4520c

    Finished 10.000s of work on 2 workers in 59.000s, with a tail of 59.000s.
    Backups wasted 0.000s of a budget of 20.000s.

    """
  expect_simulation(job, simplified("-w 2 --budget 200"), expected)
}

test "a retry passes over a worker that has slowed down while it's idle" with scenarios {
  job = "film a\nshots 1s 10\nslow 2 by 10 at 500ms\nfreeze 1 at 3010ms"
  expected = """
        AT  WORKER   FOR  TROUBLE
    0.500s       2  good  slows down 10 times
    3.010s       1  good  freezes

    FILM  FRAMES  WORKER  STARTED  FINISHED  AS
    a        0-9       3   4.000s   14.000s  retry

        AT  WORKER  FILM  FRAMES       COST  DECISION
    3.200s       1  a        0-9     0.000s  left alone: it's silent, and a backup wouldn't be first
    4.000s       1  a        0-9  <=10.000s  retry: silent for too long

    FILM  FRAMES  CHECKSUM
    a         10  17f83a0e41d4520c

    Finished 10.000s of work on 3 workers in 14.000s, with a tail of 14.000s.
    Backups wasted 0.000s of a budget of 0.000s.

    """
  expect_simulation(job, simplified("-w 3 --give-up-after 1s --budget 0"), expected)
}

test "an idle worker that's back from a freeze is still taken to be healthy" with scenarios {
  job = "film a\nshots 1s 10\nfreeze 2 at 1s for 1900ms\nslow 1 by 8 at 3s"
  expected = """
        AT  WORKER     FOR  TROUBLE
    1.000s       2  1.900s  freezes
    3.000s       1    good  slows down 8 times

    FILM  FRAMES  WORKER  STARTED  FINISHED  AS
    a        0-9       2   3.050s   13.050s  backup

        AT  WORKER  FILM  FRAMES    COST  DECISION
    3.050s       1  a        0-9  4.256s  backup on worker 2, to finish at 13.050s and not 15.483s: it won

    FILM  FRAMES  CHECKSUM
    a         10  17f83a0e41d4520c

    Finished 10.000s of work on 2 workers in 13.050s, with a tail of 13.050s.
    Backups wasted 4.256s of a budget of 20.000s.

    """
  expect_simulation(job, simplified("-w 2 --budget 200"), expected)
}

// If their estimates were exactly equal, the larger piece would go to worker 2.
test "the rounding of their estimates settles a tie between healthy workers" with scenarios {
  job = "film a\nshots 7ms 25 30 63 45 2 52 66 42 51 68 61"
  expected = """
    a     118-162       2   0.918s    1.239s  planned
    a     163-216       3   0.918s    1.302s  planned
    """
  with_tool(() => {
    expect run_simulation(job, "-w 3 --setup 0s --troubles 0 --latency 3ms").stdout
      .contains(expected)
  })
}

const festival: [u8] = embed "../../examples/festival.job"

test "a healthy worker that waits at a cut for a slow answer isn't a laggard" with scenarios {
  with_tool(() => {
    printed = run_simulation(festival, "--pieces 1 --troubles 0 --latency 100ms").stdout
    expect printed.contains("split at") and printed.contains("Backups wasted 0.000s")
    expect not printed.contains("left alone")
  })
}
