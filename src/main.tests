// These tests run the real main on a simulated machine.
import server/scenarios { CommandResult, run_command, start_command }

pub const two_films = """
  film harbor
  shots 10ms 20 20 20 20 20 20 20 20
  film dunes
  shots 20ms 10 10 10 10
  """

pub fn with_tool(scene: fn()) {
  scenarios.run(main, autostart: false, files: [("job", two_films)], scene)
}

// Gives the job on standard input.
pub fn run_simulation(job: [u8], options: Str = "") -> CommandResult {
  run_command("- --simulate {options}", input: job)
}

pub fn expect_simulation(job: Str, options: Str, expected: Str) {
  with_tool(() => {
    expect run_simulation(job, options) == CommandResult { stdout: expected }
  })
}

// With these, a report can be worked out by hand.
const simple_options: List<(Text, Text)> = [
  ("--pieces", "1"),
  ("--setup", "0s"),
  ("--report-every", "50ms"),
  ("--troubles", "0"),
  ("--latency", "0s"),
]

// Adds each simple option that isn't given, so that a test only names what's special about it.
pub fn simplified(options: Str) -> Text {
  var all: Text = options
  for (name, value) in simple_options {
    if not options.words().has(name) { all.add(" {name} {value}") }
  }

  all
}

// The checksums were worked out by a separate program.
pub const two_films_converted = """
  FILM    FRAMES  CHECKSUM
  harbor     160  48833286410f53e5
  dunes       40  a0761aab2e9d5c2d
  """

test "a run prints who finished each range" with scenarios {
  expected = """
    FILM     FRAMES  WORKER  STARTED  FINISHED  AS
    harbor     0-59       2   0.000s    0.610s  planned
    harbor   60-119       2   0.610s    1.220s  planned
    harbor  120-159       1   0.810s    1.220s  planned
    dunes      0-39       1   0.000s    0.810s  planned

    {two_films_converted}

    Finished 2.400s of work on 2 workers in 1.220s, with a tail of 0.000s.
    Backups wasted 0.000s of a budget of 0.240s.

    """
  with_tool(() => {
    expect run_command("job --simulate -w 2 --pieces 2 --latency 0s --troubles 0")
      == CommandResult { stdout: expected }
    expect run_simulation(two_films) == run_command("job --simulate")
  })
}

test "a run prints its troubles, and what each retry cost" with scenarios {
  job = "film a\nshots 10ms 10 10 10\nmute 1 at 52ms\nfreeze 2 at 32ms for 1050ms"
  expected = """
        AT  WORKER     FOR  TROUBLE
    0.032s       2  1.050s  freezes
    0.052s       1    good  goes mute, but works on

    FILM  FRAMES  WORKER  STARTED  FINISHED  AS
    a        0-9       2   1.082s    1.192s  retry
    a      10-19       3   1.030s    1.140s  retry
    a      20-29       3   0.000s    0.110s  planned

        AT  WORKER  FILM  FRAMES      COST  DECISION
    0.110s       2  a      10-19    0.000s  left alone: it's silent, and a backup is over the budget
    0.110s       1  a        0-9    0.000s  left alone: it's silent, and a backup would gain too little
    0.115s       1  a        0-9    0.000s  left alone: it's silent, and a backup is over the budget
    1.030s       2  a      10-19    0.032s  retry: silent for too long
    1.050s       1  a        0-9  <=0.110s  retry: silent for too long

    FILM  FRAMES  CHECKSUM
    a         30  75ce6a6f0329e12c

    Finished 0.300s of work on 3 workers in 1.192s, with a tail of 1.082s.
    Backups wasted 0.000s of a budget of 0.030s.

    """
  with_tool(() => {
    expect run_simulation(job, "-w 3 --give-up-after 1s --latency 0s").stdout == expected
  })
}

test "a run prints each split and backup, with its prediction and its cost" with scenarios {
  job = "film intro\nshots 10ms 40\nfilm a\nshots 10ms 20 20\nslow 2 by 10 at 0s"
  expected = """
    FILM   FRAMES  WORKER  STARTED  FINISHED  AS
    intro    0-39       1   0.000s    0.410s  planned
    a        0-19       1   0.620s    0.830s  backup
    a       20-39       1   0.410s    0.620s  split

        AT  WORKER  FILM  FRAMES    COST  DECISION
    0.410s       2  a       0-39  0.010s  split at 20 with worker 1, to finish at 2.100s and not 4.100s
    0.620s       2  a       0-19  0.083s  backup on worker 1, to finish at 0.830s and not 2.100s: it won

    """
  with_tool(() => {
    printed = run_simulation(job, "-w 2 --pieces 1 --budget 30 --latency 0s").stdout
    expect printed.contains(expected)
    expect printed.ends_with("Backups wasted 0.083s of a budget of 0.240s.\n")
  })
}

const all_silent = CommandResult {
  exit_code: 1,
  stderr: "rescue: every worker went silent for good before the job was done\n",
}

test "a job fails if no worker is left" with scenarios {
  with_tool(() => {
    mode = each("", "--simulate")
    expect run_command("- -w 1 {mode}", input: "{two_films}\nfreeze 1 at 1s") == all_silent
  })
}

test "a run on threads gives the same films" with scenarios {
  with_tool(() => {
    result = run_command("job -w 3")
    expect result.exit_code == 0 and result.stdout.contains(two_films_converted)
  })
}

test "output that can't be written is an error" with scenarios {
  with_tool(() => {
    process = start_command(each("job --simulate", "--help", "-h"))
    process.close_output()
    expect process.wait_for_exit(1m) == 3
  })
}

test "the help is printed" with scenarios {
  with_tool(() => {
    result = run_command(each("--help", "-h", "job --help"))
    expect result.exit_code == 0 and result.stderr == "" and result.stdout.contains("--workers")
  })
}

test "a trouble with no length is listed as lasting until the next" with scenarios {
  job = "film a\nshots 1s 10\nfreeze 1 at 1s\nslow 1 by 2 at 3s for 1s"
  expected = """
        AT  WORKER     FOR  TROUBLE
    1.000s       1  2.000s  freezes
    3.000s       1  1.000s  slows down 2 times

    FILM  FRAMES  WORKER  STARTED  FINISHED  AS
    a        0-9       1   0.000s   12.510s  planned

    FILM  FRAMES  CHECKSUM
    a         10  17f83a0e41d4520c

    Finished 10.000s of work on 1 worker in 12.510s, with a tail of 0.000s.
    Backups wasted 0.000s of a budget of 1.000s.

    """
  expect_simulation(job, "-w 1", expected)
}

test "troubles that overlap, start together or come after the job have their real lengths"
    with scenarios {
  job = """
    film a
    shots 1s 10
    slow 1 by 2 at 1s for 5s
    freeze 1 at 3s for 9s
    slow 1 by 4 at 3s for 2s
    freeze 1 at 50s
    mute 1 at 20s
    """
  expected = """
         AT  WORKER      FOR  TROUBLE
     1.000s       1   2.000s  slows down 2 times
     3.000s       1   0.000s  freezes
     3.000s       1   2.000s  slows down 4 times
    20.000s       1  30.000s  goes mute, but works on
    50.000s       1     good  freezes

    FILM  FRAMES  WORKER  STARTED  FINISHED  AS
    a        0-9       1   0.000s   12.500s  planned

    FILM  FRAMES  CHECKSUM
    a         10  17f83a0e41d4520c

    Finished 10.000s of work on 1 worker in 12.500s, with a tail of 0.000s.
    Backups wasted 0.000s of a budget of 1.000s.

    """
  expect_simulation(job, simplified("-w 1 --budget 10"), expected)
}

test "whole microseconds may be in any unit, and a cost from 1ms up is rounded down"
    with scenarios {
  job = "film a\nshots 0.002ms 500000\nshots 41.6667ms 1000"
  expected = """
    FILM    FRAMES  WORKER  STARTED  FINISHED  AS
    a     0-500999       1   0.000s   42.666s  planned

    FILM  FRAMES  CHECKSUM
    a     501000  29ec248d1a27ab6b

    Finished 42.666s of work on 1 worker in 42.666s, with a tail of 0.000s.
    Backups wasted 0.000s of a budget of 4.267s.

    """
  expect_simulation(job, simplified("-w 1"), expected)
}

test "a job may be in a folder, and have comments, blank lines and CR LF" with scenarios {
  job = """
    # Two films
    film a  # the long one
      shots 1s 3 3

      shots 500ms 4 4 4
    film b
      shots 1s 1 3

    """
  expected = """
    FILM  FRAMES  WORKER  STARTED  FINISHED  AS
    a        0-5       1   0.000s    6.000s  planned
    a       6-13       2   0.000s    4.000s  planned
    a      14-17       1   6.000s    8.000s  planned
    b        0-3       2   4.000s    8.000s  planned

    FILM  FRAMES  CHECKSUM
    a         18  f017829abbf9e60f
    b          4  5e1d3f4369322ea1

    Finished 16.000s of work on 2 workers in 8.000s, with a tail of 0.000s.
    Backups wasted 0.000s of a budget of 1.600s.

    """
  with_tool(() => {
    scenarios.write_file("jobs/two.job", job.replace("\n", "\r\n"))
    expect run_command("jobs/two.job --simulate {simplified("-w 2 --pieces 2")}")
      == CommandResult { stdout: expected }
  })
}

test "a split moves to a later cut if its owner has passed the offered one unheard" with scenarios {
  job = """
    film a
    shots 1s 1 1 1 1 1 1 1 1 1 1
    film b
    shots 1s 8
    slow 1 by 4 at 0s
    mute 1 at 7980ms for 2500ms
    """
  expected = """
        AT  WORKER     FOR  TROUBLE
    0.000s       1  7.980s  slows down 4 times
    7.980s       1  2.500s  goes mute, but works on

    FILM  FRAMES  WORKER  STARTED  FINISHED  AS
    a        0-4       1   0.000s   10.985s  planned
    a        5-7       2  10.480s   13.480s  split
    a        8-9       1  10.985s   12.985s  split
    b        0-7       2   0.000s    8.000s  planned

         AT  WORKER  FILM  FRAMES    COST  DECISION
     8.150s       1  a        0-9  0.000s  left alone: it's silent, and a backup is over the budget
    10.480s       1  a        0-9  0.000s  split at 5 (moved from 3) with worker 2, to finish at 15.480s and not 32.500s
    10.985s       2  a        5-9  0.000s  split at 8 with worker 1, to finish at 13.480s and not 15.480s

    FILM  FRAMES  CHECKSUM
    a         10  17f83a0e41d4520c
    b          8  d81f488c7a259403

    Finished 18.000s of work on 2 workers in 13.480s, with a tail of 5.480s.
    Backups wasted 0.000s of a budget of 0.000s.

    """
  expect_simulation(job, simplified("-w 2 --budget 0"), expected)
}

test "a split is refused if its owner has passed its last cut unheard" with scenarios {
  job = """
    film a
    shots 1s 3 3
    film b
    shots 1s 4
    slow 1 by 4 at 0s
    mute 1 at 3980ms for 2500ms
    """
  expected = """
        AT  WORKER     FOR  TROUBLE
    0.000s       1  3.980s  slows down 4 times
    3.980s       1  2.500s  goes mute, but works on

    FILM  FRAMES  WORKER  STARTED  FINISHED  AS
    a        0-5       1   0.000s    8.985s  planned
    b        0-3       2   0.000s    4.000s  planned

        AT  WORKER  FILM  FRAMES    COST  DECISION
    4.150s       1  a        0-5  0.000s  left alone: it's silent, and a backup is over the budget
    6.480s       1  a        0-5  0.000s  split at 3 refused: no cut is left
    6.500s       1  a        0-5  0.000s  left alone: no cut is left, and a backup wouldn't be first

    FILM  FRAMES  CHECKSUM
    a          6  ed0716088771f337
    b          4  2af12405ba625ed5

    Finished 10.000s of work on 2 workers in 8.985s, with a tail of 4.985s.
    Backups wasted 0.000s of a budget of 0.000s.

    """
  expect_simulation(job, simplified("-w 2 --budget 0"), expected)
}

test "a backup that freezes gets a backup, and both losers count for their worst case"
    with scenarios {
  job = "film a\nshots 1s 2\nfreeze 1 at 520ms\nfreeze 2 at 1520ms"
  expected = """
        AT  WORKER   FOR  TROUBLE
    0.520s       1  good  freezes
    1.520s       2  good  freezes

    FILM  FRAMES  WORKER  STARTED  FINISHED  AS
    a        0-1       3   2.000s    4.000s  backup

        AT  WORKER  FILM  FRAMES      COST  DECISION
    0.700s       1  a        0-1    0.000s  left alone: it's silent, and a backup wouldn't be first
    1.050s       1  a        0-1    0.000s  left alone: it's silent, and a backup would gain too little
    1.100s       1  a        0-1  <=2.000s  backup on worker 2, to finish at 3.100s and not 3.200s: it lost
    1.700s       2  a        0-1    0.000s  left alone: it's silent, and a backup wouldn't be first
    1.950s       2  a        0-1    0.000s  left alone: it's silent, and a backup would gain too little
    2.000s       2  a        0-1  <=2.000s  backup on worker 3, to finish at 4.000s and not 4.100s: it won

    FILM  FRAMES  CHECKSUM
    a          2  99fd22d1590f077a

    Finished 2.000s of work on 3 workers in 4.000s, with a tail of 4.000s.
    Backups wasted at most 4.000s of a budget of 4.000s.

    """
  expect_simulation(job, simplified("-w 3 --give-up-after 1m --budget 200"), expected)
}

test "a job fails if its last worker goes mute for good, though that one could still work"
    with scenarios {
  job = "film a\nshots 1s 5 5\nfreeze 1 at 1s\nmute 2 at 2s"
  with_tool(() => { expect run_simulation(job, simplified("-w 2")) == all_silent })
}
