// What the command prints when workers are drained.
import server/scenarios { run_command }
import ../main {
  expect_simulation, run_simulation, simplified, two_films, two_films_converted, with_tool,
}

test "a drain changes who does the work, but not the random troubles or the films" with scenarios {
  with_tool(() => {
    plain = run_command("job --simulate").stdout
    drained = run_simulation("{two_films}\ndrain 1 at 0s").stdout
    troubles = plain.cut_text("\n\n").0
    expect troubles.contains("TROUBLE") and drained.starts_with("{troubles}\n\n")
    expect drained != plain and drained.contains(two_films_converted)
  })
}

test "a drained worker finishes its range, and the queue goes to the other" with scenarios {
  job = """
    film a
    shots 1s 5
    film b
    shots 1s 4
    film c
    shots 1s 3
    film d
    shots 1s 2
    drain 2 at 1s
    """
  expected = """
    FILM  FRAMES  WORKER  STARTED  FINISHED  AS
    a        0-4       1   0.000s    5.000s  planned
    b        0-3       2   0.000s    4.000s  planned
    c        0-2       1   5.000s    8.000s  planned
    d        0-1       1   8.000s   10.000s  planned

    WORKER  DRAINED    FREE
         2   1.000s  4.000s

    FILM  FRAMES  CHECKSUM
    a          5  bdbaaabdfc599c1e
    b          4  5ff674e247dd2cf7
    c          3  d53d3dd0b853ffec
    d          2  eace77f11c2b2ca4

    Finished 14.000s of work on 2 workers in 10.000s, with a tail of 0.000s.
    Backups wasted 0.000s of a budget of 1.400s.

    """
  expect_simulation(job, simplified("-w 2"), expected)
}

test "a drain counts from its very instant, and is listed even if it comes after the job"
    with scenarios {
  job = """
    drain 4 at 1m
    drain 3 at 4s
    drain 1 at 0s
    film a
    shots 1s 5
    film b
    shots 1s 4
    film c
    shots 1s 3
    film d
    shots 500ms 5
    film e
    shots 1s 2
    """
  expected = """
    FILM  FRAMES  WORKER  STARTED  FINISHED  AS
    a        0-4       2   0.000s    5.000s  planned
    b        0-3       3   0.000s    4.000s  planned
    c        0-2       4   0.000s    3.000s  planned
    d        0-4       4   3.000s    5.500s  planned
    e        0-1       2   5.000s    7.000s  planned

    WORKER  DRAINED     FREE
         1   0.000s   0.000s
         3   4.000s   4.000s
         4  60.000s  60.000s

    FILM  FRAMES  CHECKSUM
    a          5  bdbaaabdfc599c1e
    b          4  5ff674e247dd2cf7
    c          3  d53d3dd0b853ffec
    d          5  d017a1552be3665f
    e          2  8cd99aa08ad42cde

    Finished 16.500s of work on 4 workers in 7.000s, with a tail of 1.500s.
    Backups wasted 0.000s of a budget of 1.650s.

    """
  expect_simulation(job, simplified("-w 4"), expected)
}

test "a backup and the tail wait for a worker that isn't drained" with scenarios {
  job = """
    film a
    shots 1s 4
    film b
    shots 1s 3
    film c
    shots 1s 1
    slow 1 by 4 at 0s
    drain 3 at 500ms
    """
  expected = """
        AT  WORKER   FOR  TROUBLE
    0.000s       1  good  slows down 4 times

    FILM  FRAMES  WORKER  STARTED  FINISHED  AS
    a        0-3       2   3.000s    7.000s  backup
    b        0-2       2   0.000s    3.000s  planned
    c        0-0       3   0.000s    1.000s  planned

        AT  WORKER  FILM  FRAMES    COST  DECISION
    3.000s       1  a        0-3  1.750s  backup on worker 2, to finish at 7.000s and not 16.000s: it won

    WORKER  DRAINED    FREE
         3   0.500s  1.000s

    FILM  FRAMES  CHECKSUM
    a          4  a043413c99b7dbf1
    b          3  246aab5e08f1f9dd
    c          1  e85cc95b82e6ab5e

    Finished 8.000s of work on 3 workers in 7.000s, with a tail of 4.000s.
    Backups wasted 1.750s of a budget of 8.000s.

    """
  expect_simulation(job, simplified("-w 3 --budget 100"), expected)
}

test "a split is withdrawn if its helper is drained while the offer is out" with scenarios {
  job = """
    film a
    shots 1s 2 2
    film b
    shots 1s 3
    film c
    shots 1s 2
    slow 1 by 2 at 0s
    drain 3 at 2040ms
    """
  expected = """
        AT  WORKER   FOR  TROUBLE
    0.000s       1  good  slows down 2 times

    FILM  FRAMES  WORKER  STARTED  FINISHED  AS
    a        0-1       1   0.010s    4.030s  planned
    a        2-3       2   3.050s    5.070s  split
    b        0-2       2   0.010s    3.030s  planned
    c        0-1       3   0.010s    2.030s  planned

        AT  WORKER  FILM  FRAMES    COST  DECISION
    2.050s       1  a        0-3  0.000s  split at 2 withdrawn
    3.050s       1  a        0-3  0.000s  split at 2 with worker 2, to finish at 5.060s and not 8.020s

    WORKER  DRAINED    FREE
         3   2.040s  2.040s

    FILM  FRAMES  CHECKSUM
    a          4  a043413c99b7dbf1
    b          3  246aab5e08f1f9dd
    c          2  59033305a18cf347

    Finished 9.000s of work on 3 workers in 5.070s, with a tail of 3.040s.
    Backups wasted 0.000s of a budget of 0.000s.

    """
  expect_simulation(job, simplified("-w 3 --budget 0 --latency 10ms"), expected)
}

test "a drained worker that loses a race is free once it's heard to stop" with scenarios {
  job = "film a\nshots 1s 4\nfilm b\nshots 1s 3\nslow 1 by 4 at 0s\ndrain 1 at 1s"
  expected = """
        AT  WORKER   FOR  TROUBLE
    0.000s       1  good  slows down 4 times

    FILM  FRAMES  WORKER  STARTED  FINISHED  AS
    a        0-3       2   3.000s    7.000s  backup
    b        0-2       2   0.000s    3.000s  planned

        AT  WORKER  FILM  FRAMES    COST  DECISION
    3.000s       1  a        0-3  1.750s  backup on worker 2, to finish at 7.000s and not 16.000s: it won

    WORKER  DRAINED    FREE
         1   1.000s  7.000s

    FILM  FRAMES  CHECKSUM
    a          4  a043413c99b7dbf1
    b          3  246aab5e08f1f9dd

    Finished 7.000s of work on 2 workers in 7.000s, with a tail of 4.000s.
    Backups wasted 1.750s of a budget of 7.000s.

    """
  expect_simulation(job, simplified("-w 2 --budget 100"), expected)
}

test "a drained worker that's never heard to end its attempt has no known time to be free"
    with scenarios {
  job = """
    film a
    shots 1s 2 2 2
    film b
    shots 1s 5
    film c
    shots 1s 2
    drain 1 at 1s
    drain 3 at 1s
    freeze 1 at 2520ms
    """
  expected = """
        AT  WORKER   FOR  TROUBLE
    2.520s       1  good  freezes

    FILM  FRAMES  WORKER  STARTED  FINISHED  AS
    a        0-1       1   0.000s    2.000s  saved
    a        2-5       2   5.000s    9.000s  retry
    b        0-4       2   0.000s    5.000s  planned
    c        0-1       3   0.000s    2.000s  planned

        AT  WORKER  FILM  FRAMES      COST  DECISION
    3.500s       1  a        2-5  <=4.000s  retry: silent for too long

    WORKER  DRAINED     FREE
         1   1.000s  unknown
         3   1.000s   2.000s

    FILM  FRAMES  CHECKSUM
    a          6  ed0716088771f337
    b          5  5b89c035cb594e6b
    c          2  26860ab09de8f0f1

    Finished 13.000s of work on 3 workers in 9.000s, with a tail of 0.000s.
    Backups wasted 0.000s of a budget of 0.000s.
    Saves cost 0.000s, and kept 2.000s of work.

    """
  expect_simulation(job, simplified("-w 3 --give-up-after 1s --budget 0 --save-every 2s"), expected)
}

test "a job finishes if its only answering worker is drained" with scenarios {
  with_tool(() => {
    mode = each("", "--simulate")
    other = each("drain 2 at 0s", "drain 2 at 1s", "freeze 2 at 1s", "mute 2 at 0s")
    result = run_command("- -w 2 {mode}", input: "{two_films}\ndrain 1 at 0s\n{other}")
    expect result.exit_code == 0 and result.stdout.contains(two_films_converted)
  })
}

test "when every worker is drained, they finish the queue and give no backup" with scenarios {
  job = """
    film a
    shots 1s 5
    film b
    shots 1s 3
    film c
    shots 1s 1
    slow 1 by 4 at 0s
    drain 1 at 1s
    drain 2 at 1s
    """
  expected = """
        AT  WORKER   FOR  TROUBLE
    0.000s       1  good  slows down 4 times

    FILM  FRAMES  WORKER  STARTED  FINISHED  AS
    a        0-4       1   0.000s   20.000s  planned
    b        0-2       2   0.000s    3.000s  planned
    c        0-0       2   3.000s    4.000s  planned

    WORKER  DRAINED     FREE
         1   1.000s  20.000s
         2   1.000s   4.000s

    FILM  FRAMES  CHECKSUM
    a          5  bdbaaabdfc599c1e
    b          3  ef500b382936e50e
    c          1  70a669aa1ea647e9

    Finished 9.000s of work on 2 workers in 20.000s, with a tail of 0.000s.
    Backups wasted 0.000s of a budget of 9.000s.

    """
  expect_simulation(job, simplified("-w 2 --budget 100"), expected)
}
