// Help waits for a worker's first measurement, which sets its estimate outright.
import server/scenarios
import ../main { expect_simulation, simplified }

test "a split waits for its helper's first timing" with scenarios {
  job = "film a\nshots 1s 4 6"
  expected = """
    FILM  FRAMES  WORKER  STARTED  FINISHED  AS
    a        0-3       1   0.000s    4.000s  planned
    a        4-9       2   0.050s    6.050s  split

        AT  WORKER  FILM  FRAMES    COST  DECISION
    0.050s       1  a        0-9  0.000s  split at 4 with worker 2, to finish at 6.050s and not 10.000s

    FILM  FRAMES  CHECKSUM
    a         10  17f83a0e41d4520c

    Finished 10.000s of work on 2 workers in 6.050s, with a tail of 6.050s.
    Backups wasted 0.000s of a budget of 1.000s.

    """
  expect_simulation(job, simplified("-w 2"), expected)
}

test "a backup waits for its helper's first timing, though a save shows the lag sooner"
    with scenarios {
  job = "film a\nshots 1ms 1\nshots 1s 10\nslow 1 by 8 at 0s\nslow 2 by 20 at 0s"
  expected = """
        AT  WORKER   FOR  TROUBLE
    0.000s       1  good  slows down 8 times
    0.000s       2  good  slows down 20 times

    FILM  FRAMES  WORKER  STARTED  FINISHED  AS
    a        0-0       1   0.000s    0.008s  saved
    a       1-10       3   0.050s   10.050s  backup

        AT  WORKER  FILM  FRAMES    COST  DECISION
    0.050s       1  a       1-10  1.255s  backup on worker 3, to finish at 10.050s and not 80.008s: it won

    FILM  FRAMES  CHECKSUM
    a         11  4890d63e52cb41a2

    Finished 10.001s of work on 3 workers in 10.050s, with a tail of 10.050s.
    Backups wasted 1.255s of a budget of 20.002s.
    Saves cost 0.000s, and kept 0.001s of work.

    """
  expect_simulation(job, simplified("-w 3 --budget 200 --save-every 1ms"), expected)
}

test "the first timings choose the helper, and give true predictions" with scenarios {
  job = "film a\nshots 1s 2 8\nslow 1 by 2 at 0s\nslow 2 by 8 at 0s\nslow 3 by 2 at 0s"
  expected = """
        AT  WORKER   FOR  TROUBLE
    0.000s       1  good  slows down 2 times
    0.000s       2  good  slows down 8 times
    0.000s       3  good  slows down 2 times

    FILM  FRAMES  WORKER  STARTED  FINISHED  AS
    a        0-1       1   0.000s    4.000s  planned
    a        2-9       3   0.050s   16.050s  split

        AT  WORKER  FILM  FRAMES    COST  DECISION
    0.050s       1  a        0-9  0.000s  split at 2 with worker 3, to finish at 16.050s and not 20.000s
    0.050s       3  a        2-9  0.000s  left alone: no cut is left, and a backup wouldn't be first
    0.050s       1  a        0-1  0.000s  left alone: no cut is left, and a backup wouldn't be first

    FILM  FRAMES  CHECKSUM
    a         10  17f83a0e41d4520c

    Finished 10.000s of work on 3 workers in 16.050s, with a tail of 16.050s.
    Backups wasted 0.000s of a budget of 1.000s.

    """
  expect_simulation(job, simplified("-w 3"), expected)
}

test "a slow worker that has had nothing to do isn't given half the film" with scenarios {
  job = "film a\nshots 1s 49 51\nslow 2 by 8 at 0s"
  expected = """
        AT  WORKER   FOR  TROUBLE
    0.000s       2  good  slows down 8 times

    FILM  FRAMES  WORKER  STARTED  FINISHED  AS
    a       0-99       1   0.000s  100.010s  planned

    FILM  FRAMES  CHECKSUM
    a        100  e0476f840edce1c8

    Finished 100.000s of work on 2 workers in 100.010s, with a tail of 100.010s.
    Backups wasted 0.000s of a budget of 10.000s.

    """
  expect_simulation(job, "-w 2 --pieces 1", expected)
}

test "a slow worker that has only done a tiny piece isn't given half the film" with scenarios {
  job = "film a\nshots 1s 49 51\nfilm b\nshots 1ms 1\nslow 2 by 8 at 0s"
  expected = """
        AT  WORKER   FOR  TROUBLE
    0.000s       2  good  slows down 8 times

    FILM  FRAMES  WORKER  STARTED  FINISHED  AS
    a       0-99       1   0.000s  100.010s  planned
    b        0-0       2   0.000s    0.088s  planned

    FILM  FRAMES  CHECKSUM
    a        100  e0476f840edce1c8
    b          1  d95f6f8070399566

    Finished 100.001s of work on 2 workers in 100.010s, with a tail of 99.922s.
    Backups wasted 0.000s of a budget of 10.000s.

    """
  expect_simulation(job, "-w 2 --pieces 1", expected)
}

test "a late report after a short mute counts as slowness, even as a first measurement"
    with scenarios {
  job = "film a\nshots 1s 49 51\nfilm b\nshots 1ms 1\nmute 2 at 1ms for 100ms"
  expected = """
        AT  WORKER     FOR  TROUBLE
    0.001s       2  0.100s  goes mute, but works on

    FILM  FRAMES  WORKER  STARTED  FINISHED  AS
    a       0-48       1   0.000s   49.010s  planned
    a      49-99       2   0.500s   51.510s  split
    b        0-0       2   0.000s    0.101s  planned

        AT  WORKER  FILM  FRAMES    COST  DECISION
    0.500s       1  a       0-99  0.010s  split at 49 with worker 2, to finish at 71.264s and not 100.010s

    FILM  FRAMES  CHECKSUM
    a        100  e0476f840edce1c8
    b          1  d95f6f8070399566

    Finished 100.001s of work on 2 workers in 51.510s, with a tail of 51.409s.
    Backups wasted 0.000s of a budget of 10.000s.

    """
  expect_simulation(job, "-w 2 --pieces 1 --latency 0s", expected)
}
