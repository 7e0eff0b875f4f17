// How splits, backups and retries are printed, with their costs.
import server/scenarios
import ../main { expect_simulation, run_simulation, simplified, with_tool }

test "a run prints each split and backup, with its prediction and its cost" with scenarios {
  job = "film intro\nshots 10ms 40\nfilm a\nshots 10ms 20 20\nslow 2 by 10 at 0s"
  expected = """
    FILM   FRAMES  WORKER  STARTED  FINISHED  AS
    intro    0-39       1   0.000s    0.410s  planned
    a        0-19       1   0.620s    0.830s  backup
    a       20-39       1   0.410s    0.620s  split

        AT  WORKER  FILM  FRAMES    COST  DECISION
    0.410s       2  a       0-39  0.010s  split at 20 with worker 1, to finish at 2.100s and not 4.100s
    0.620s       2  a       0-19  0.083s  backup on worker 1, to finish at 0.830s and not 2.100s: it won

    """
  with_tool(() => {
    printed = run_simulation(job, "-w 2 --pieces 1 --budget 30 --latency 0s").stdout
    expect printed.contains(expected)
    expect printed.ends_with("Backups wasted 0.083s of a budget of 0.240s.\n")
  })
}

test "a split moves to a later cut if its owner has passed the offered one unheard" with scenarios {
  job = """
    film a
    shots 1s 1 1 1 1 1 1 1 1 1 1
    film b
    shots 1s 8
    slow 1 by 4 at 0s
    mute 1 at 7980ms for 2500ms
    """
  expected = """
        AT  WORKER     FOR  TROUBLE
    0.000s       1  7.980s  slows down 4 times
    7.980s       1  2.500s  goes mute, but works on

    FILM  FRAMES  WORKER  STARTED  FINISHED  AS
    a        0-4       1   0.000s   10.985s  planned
    a        5-7       2  10.480s   13.480s  split
    a        8-9       1  10.985s   12.985s  split
    b        0-7       2   0.000s    8.000s  planned

         AT  WORKER  FILM  FRAMES    COST  DECISION
     8.150s       1  a        0-9  0.000s  left alone: it's silent, and a backup is over the budget
    10.480s       1  a        0-9  0.000s  split at 5 (moved from 3) with worker 2, to finish at 15.480s and not 32.500s
    10.985s       2  a        5-9  0.000s  split at 8 with worker 1, to finish at 13.480s and not 15.480s

    FILM  FRAMES  CHECKSUM
    a         10  17f83a0e41d4520c
    b          8  d81f488c7a259403

    Finished 18.000s of work on 2 workers in 13.480s, with a tail of 5.480s.
    Backups wasted 0.000s of a budget of 0.000s.

    """
  expect_simulation(job, simplified("-w 2 --budget 0"), expected)
}

test "a split is refused if its owner has passed its last cut unheard" with scenarios {
  job = """
    film a
    shots 1s 3 3
    film b
    shots 1s 4
    slow 1 by 4 at 0s
    mute 1 at 3980ms for 2500ms
    """
  expected = """
        AT  WORKER     FOR  TROUBLE
    0.000s       1  3.980s  slows down 4 times
    3.980s       1  2.500s  goes mute, but works on

    FILM  FRAMES  WORKER  STARTED  FINISHED  AS
    a        0-5       1   0.000s    8.985s  planned
    b        0-3       2   0.000s    4.000s  planned

        AT  WORKER  FILM  FRAMES    COST  DECISION
    4.150s       1  a        0-5  0.000s  left alone: it's silent, and a backup is over the budget
    6.480s       1  a        0-5  0.000s  split at 3 refused: no cut is left
    6.500s       1  a        0-5  0.000s  left alone: no cut is left, and a backup wouldn't be first

    FILM  FRAMES  CHECKSUM
    a          6  ed0716088771f337
    b          4  2af12405ba625ed5

    Finished 10.000s of work on 2 workers in 8.985s, with a tail of 4.985s.
    Backups wasted 0.000s of a budget of 0.000s.

    """
  expect_simulation(job, simplified("-w 2 --budget 0"), expected)
}

test "a backup that freezes gets a backup, and both losers count for their worst case"
    with scenarios {
  job = "film a\nshots 1s 2\nfreeze 1 at 520ms\nfreeze 2 at 1520ms"
  expected = """
        AT  WORKER   FOR  TROUBLE
    0.520s       1  good  freezes
    1.520s       2  good  freezes

    FILM  FRAMES  WORKER  STARTED  FINISHED  AS
    a        0-1       3   2.000s    4.000s  backup

        AT  WORKER  FILM  FRAMES      COST  DECISION
    0.700s       1  a        0-1    0.000s  left alone: it's silent, and a backup wouldn't be first
    1.050s       1  a        0-1    0.000s  left alone: it's silent, and a backup would gain too little
    1.100s       1  a        0-1  <=2.000s  backup on worker 2, to finish at 3.100s and not 3.200s: it lost
    1.700s       2  a        0-1    0.000s  left alone: it's silent, and a backup wouldn't be first
    1.950s       2  a        0-1    0.000s  left alone: it's silent, and a backup would gain too little
    2.000s       2  a        0-1  <=2.000s  backup on worker 3, to finish at 4.000s and not 4.100s: it won

    FILM  FRAMES  CHECKSUM
    a          2  99fd22d1590f077a

    Finished 2.000s of work on 3 workers in 4.000s, with a tail of 4.000s.
    Backups wasted at most 4.000s of a budget of 4.000s.

    """
  expect_simulation(job, simplified("-w 3 --give-up-after 1m --budget 200"), expected)
}

test "a run prints its troubles, and what each retry cost" with scenarios {
  job = "film a\nshots 10ms 10 10 10\nmute 1 at 52ms\nfreeze 2 at 32ms for 1050ms"
  expected = """
        AT  WORKER     FOR  TROUBLE
    0.032s       2  1.050s  freezes
    0.052s       1    good  goes mute, but works on

    FILM  FRAMES  WORKER  STARTED  FINISHED  AS
    a        0-9       2   1.082s    1.192s  retry
    a      10-19       3   1.030s    1.140s  retry
    a      20-29       3   0.000s    0.110s  planned

        AT  WORKER  FILM  FRAMES      COST  DECISION
    0.110s       2  a      10-19    0.000s  left alone: it's silent, and a backup is over the budget
    0.110s       1  a        0-9    0.000s  left alone: it's silent, and a backup would gain too little
    0.115s       1  a        0-9    0.000s  left alone: it's silent, and a backup is over the budget
    1.030s       2  a      10-19    0.032s  retry: silent for too long
    1.050s       1  a        0-9  <=0.110s  retry: silent for too long

    FILM  FRAMES  CHECKSUM
    a         30  75ce6a6f0329e12c

    Finished 0.300s of work on 3 workers in 1.192s, with a tail of 1.082s.
    Backups wasted 0.000s of a budget of 0.030s.

    """
  with_tool(() => {
    expect run_simulation(job, "-w 3 --give-up-after 1s --latency 0s").stdout == expected
  })
}
