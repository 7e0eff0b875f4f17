// How long each trouble is listed as lasting.
import server/scenarios
import ../main { expect_simulation, simplified }

test "a trouble with no length is listed as lasting until the next" with scenarios {
  job = "film a\nshots 1s 10\nfreeze 1 at 1s\nslow 1 by 2 at 3s for 1s"
  expected = """
        AT  WORKER     FOR  TROUBLE
    1.000s       1  2.000s  freezes
    3.000s       1  1.000s  slows down 2 times

    FILM  FRAMES  WORKER  STARTED  FINISHED  AS
    a        0-9       1   0.000s   12.510s  planned

    FILM  FRAMES  CHECKSUM
    a         10  17f83a0e41d4520c

    Finished 10.000s of work on 1 worker in 12.510s, with a tail of 0.000s.
    Backups wasted 0.000s of a budget of 1.000s.

    """
  expect_simulation(job, "-w 1", expected)
}

test "troubles that overlap, start together or come after the job have their real lengths"
    with scenarios {
  job = """
    film a
    shots 1s 10
    slow 1 by 2 at 1s for 5s
    freeze 1 at 3s for 9s
    slow 1 by 4 at 3s for 2s
    freeze 1 at 50s
    mute 1 at 20s
    """
  expected = """
         AT  WORKER      FOR  TROUBLE
     1.000s       1   2.000s  slows down 2 times
     3.000s       1   0.000s  freezes
     3.000s       1   2.000s  slows down 4 times
    20.000s       1  30.000s  goes mute, but works on
    50.000s       1     good  freezes

    FILM  FRAMES  WORKER  STARTED  FINISHED  AS
    a        0-9       1   0.000s   12.500s  planned

    FILM  FRAMES  CHECKSUM
    a         10  17f83a0e41d4520c

    Finished 10.000s of work on 1 worker in 12.500s, with a tail of 0.000s.
    Backups wasted 0.000s of a budget of 1.000s.

    """
  expect_simulation(job, simplified("-w 1 --budget 10"), expected)
}
