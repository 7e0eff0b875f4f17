// What the command prints when workers save.
import server/scenarios
import ../main { expect_simulation, simplified }

test "a worker saves at each film's own save points" with scenarios {
  job = "film a\nshots 1s 2 1 1 3 1\nfilm b\nshots 1s 2 2 1"
  expected = """
    FILM  FRAMES  WORKER  STARTED  FINISHED  AS
    a        0-7       1   0.000s   10.000s  planned
    b        0-4       1  10.000s   16.500s  planned

    FILM  FRAMES  CHECKSUM
    a          8  ad0ab5f62590812c
    b          5  c20c2af8cb23b167

    Finished 13.000s of work on 1 worker in 16.500s, with a tail of 0.000s.
    Backups wasted 0.000s of a budget of 1.300s.
    Saves cost 1.500s, and kept 0.000s of work.

    """
  expect_simulation(job, simplified("-w 1 --setup 1s --save-every 3s --save-cost 500ms"), expected)
}

test "a retry only does what wasn't saved" with scenarios {
  job = "film a\nshots 1s 2 2 2 2\nfilm b\nshots 1s 7\nfreeze 1 at 6520ms"
  expected = """
        AT  WORKER   FOR  TROUBLE
    6.520s       1  good  freezes

    FILM  FRAMES  WORKER  STARTED  FINISHED  AS
    a        0-3       1   0.000s    5.000s  saved
    a        4-7       2   7.500s   12.000s  retry
    b        0-6       2   0.000s    7.000s  planned

        AT  WORKER  FILM  FRAMES      COST  DECISION
    7.000s       1  a        4-7    0.000s  left alone: it's silent, and a backup wouldn't be first
    7.500s       1  a        4-7  <=4.500s  retry: silent for too long

    FILM  FRAMES  CHECKSUM
    a          8  ad0ab5f62590812c
    b          7  414f83e4a208595e

    Finished 15.000s of work on 2 workers in 12.000s, with a tail of 5.000s.
    Backups wasted 0.000s of a budget of 0.000s.
    Saves cost 1.500s, and kept 4.000s of work.

    """
  options = simplified("-w 2 --give-up-after 1s --budget 0 --save-every 2s --save-cost 500ms")
  expect_simulation(job, options, expected)
}

test "a mute worker's late saves are ignored, and its cost is its work since the accepted one"
    with scenarios {
  job = "film a\nshots 1s 2 2 2 2\nfilm b\nshots 1s 7\nmute 1 at 4020ms for 5s"
  expected = """
        AT  WORKER     FOR  TROUBLE
    4.020s       1  5.000s  goes mute, but works on

    FILM  FRAMES  WORKER  STARTED  FINISHED  AS
    a        0-1       1   0.000s    3.250s  saved
    a        2-5       2   8.000s   13.250s  retry
    a        6-7       1   9.020s   12.020s  split
    b        0-6       2   0.000s    8.000s  planned

        AT  WORKER  FILM  FRAMES    COST  DECISION
    5.000s       1  a        2-7  5.770s  retry: silent for too long
    9.020s       2  a        2-7  1.000s  split at 6 with worker 1, to finish at 13.250s and not 15.500s

    FILM  FRAMES  CHECKSUM
    a          8  ad0ab5f62590812c
    b          7  414f83e4a208595e

    Finished 15.000s of work on 2 workers in 13.250s, with a tail of 4.230s.
    Backups wasted 0.000s of a budget of 0.000s.
    Saves cost 0.500s, and kept 2.000s of work.

    """
  options =
    simplified("-w 2 --setup 1s --give-up-after 1s --budget 0 --save-every 2s --save-cost 250ms")
  expect_simulation(job, options, expected)
}

test "a backup only does what wasn't saved" with scenarios {
  job = "film a\nshots 1s 2 2 2 2 2\nfilm b\nshots 1s 9\nslow 1 by 10 at 6100ms"
  expected = """
        AT  WORKER   FOR  TROUBLE
    6.100s       1  good  slows down 10 times

    FILM  FRAMES  WORKER  STARTED  FINISHED  AS
    a        0-5       1   0.000s    8.100s  saved
    a        6-9       2   9.000s   13.100s  backup
    b        0-8       2   0.000s    9.000s  planned

        AT  WORKER  FILM  FRAMES    COST  DECISION
    9.000s       1  a        6-9  0.300s  backup on worker 2, to finish at 13.100s and not 49.100s: it won

    FILM  FRAMES  CHECKSUM
    a         10  17f83a0e41d4520c
    b          9  37e75f58716e0a32

    Finished 19.000s of work on 2 workers in 13.100s, with a tail of 4.100s.
    Backups wasted 0.300s of a budget of 4.750s.
    Saves cost 0.400s, and kept 6.000s of work.

    """
  options = simplified("-w 2 --budget 25 --no-splits --save-every 2s --save-cost 100ms")
  expect_simulation(job, options, expected)
}

test "a backup that has overtaken its rival can be split" with scenarios {
  job = "film a\nshots 1s 2 2 2 2 2 2\nfilm b\nshots 1s 8\nfilm c\nshots 1s 7\nfreeze 1 at 2520ms"
  expected = """
        AT  WORKER   FOR  TROUBLE
    2.520s       1  good  freezes

    FILM  FRAMES  WORKER  STARTED  FINISHED  AS
    a        0-1       1   0.000s    2.000s  saved
    a        2-7       3   7.000s   13.000s  backup
    a       8-11       2   9.000s   13.000s  split
    b        0-7       2   0.000s    8.000s  planned
    c        0-6       3   0.000s    7.000s  planned

        AT  WORKER  FILM  FRAMES       COST  DECISION
    7.000s       1  a       2-11  <=10.000s  backup on worker 3, to finish at 17.000s and not 21.000s: it won
    9.000s       3  a       4-11     0.000s  split at 8 with worker 2, to finish at 13.000s and not 17.000s

    FILM  FRAMES  CHECKSUM
    a         12  f2ee5d70fc8ac901
    b          8  10d7b83ab1e58be8
    c          7  bc451284ee0f263a

    Finished 27.000s of work on 3 workers in 13.000s, with a tail of 6.000s.
    Backups wasted at most 10.000s of a budget of 13.500s.
    Saves cost 0.000s, and kept 2.000s of work.

    """
  options = simplified("-w 3 --give-up-after 1m --budget 50 --save-every 2s")
  expect_simulation(job, options, expected)
}

test "an owner that stays ahead wins with its held saves, and the backup's are dropped"
    with scenarios {
  job = "film a\nshots 1s 2 2 2 2\nfilm b\nshots 1s 6\nfreeze 1 at 3020ms for 3500ms"
  expected = """
        AT  WORKER     FOR  TROUBLE
    3.020s       1  3.500s  freezes

    FILM  FRAMES  WORKER  STARTED  FINISHED  AS
    a        0-7       1   0.000s   11.800s  planned
    b        0-5       2   0.000s    6.000s  planned

        AT  WORKER  FILM  FRAMES    COST  DECISION
    6.000s       1  a        2-7  5.800s  backup on worker 2, to finish at 12.200s and not 14.300s: it lost

    FILM  FRAMES  CHECKSUM
    a          8  ad0ab5f62590812c
    b          6  30b21f6bf3257479

    Finished 14.000s of work on 2 workers in 11.800s, with a tail of 5.800s.
    Backups wasted 5.800s of a budget of 7.000s.
    Saves cost 0.300s, and kept 0.000s of work.

    """
  options = simplified("-w 2 --give-up-after 1m --budget 50 --save-every 2s --save-cost 100ms")
  expect_simulation(job, options, expected)
}

test "an overtaken owner's held saves are dropped" with scenarios {
  job = "film a\nshots 1s 2 2 2 2\nfilm b\nshots 1s 6\nslow 1 by 4 at 3s"
  expected = """
        AT  WORKER   FOR  TROUBLE
    3.000s       1  good  slows down 4 times

    FILM  FRAMES  WORKER  STARTED  FINISHED  AS
    a        0-1       1   0.000s    2.100s  saved
    a        2-7       2   6.000s   12.200s  backup
    b        0-5       2   0.000s    6.000s  planned

        AT  WORKER  FILM  FRAMES    COST  DECISION
    6.000s       1  a        2-7  2.700s  backup on worker 2, to finish at 12.200s and not 24.200s: it won

    FILM  FRAMES  CHECKSUM
    a          8  ad0ab5f62590812c
    b          6  30b21f6bf3257479

    Finished 14.000s of work on 2 workers in 12.200s, with a tail of 6.200s.
    Backups wasted 2.700s of a budget of 7.000s.
    Saves cost 0.300s, and kept 2.000s of work.

    """
  options = simplified("-w 2 --budget 50 --no-splits --save-every 2s --save-cost 100ms")
  expect_simulation(job, options, expected)
}
