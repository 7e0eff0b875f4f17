// These tests run the real main on a simulated machine, and try its input, output and exit codes.
// end_to_end/ has a file for each other subject, and those use the helpers here.
import server/scenarios { CommandResult, run_command, start_command }

pub const two_films = """
  film harbor
  shots 10ms 20 20 20 20 20 20 20 20
  film dunes
  shots 20ms 10 10 10 10
  """

pub fn with_tool(scene: fn()) {
  scenarios.run(main, autostart: false, files: [("job", two_films)], scene)
}

// Gives the job on standard input.
pub fn run_simulation(job: [u8], options: Str = "") -> CommandResult {
  run_command("- --simulate {options}", input: job)
}

pub fn expect_simulation(job: Str, options: Str, expected: Str) {
  with_tool(() => {
    expect run_simulation(job, options) == CommandResult { stdout: expected }
  })
}

// With these, a report can be worked out by hand.
const simple_options: List<(Text, Text)> = [
  ("--pieces", "1"),
  ("--setup", "0s"),
  ("--report-every", "50ms"),
  ("--troubles", "0"),
  ("--latency", "0s"),
]

// Adds each simple option that isn't given, so that a test only names what's special about it.
pub fn simplified(options: Str) -> Text {
  var all: Text = options
  for (name, value) in simple_options {
    if not options.words().has(name) { all.add(" {name} {value}") }
  }

  all
}

// The checksums were worked out by a separate program.
pub const two_films_converted = """
  FILM    FRAMES  CHECKSUM
  harbor     160  48833286410f53e5
  dunes       40  a0761aab2e9d5c2d
  """

test "a run prints who finished each range" with scenarios {
  expected = """
    FILM     FRAMES  WORKER  STARTED  FINISHED  AS
    harbor     0-59       2   0.000s    0.610s  planned
    harbor   60-119       2   0.610s    1.220s  planned
    harbor  120-159       1   0.810s    1.220s  planned
    dunes      0-39       1   0.000s    0.810s  planned

    {two_films_converted}

    Finished 2.400s of work on 2 workers in 1.220s, with a tail of 0.000s.
    Backups wasted 0.000s of a budget of 0.240s.

    """
  with_tool(() => {
    expect run_command("job --simulate -w 2 --pieces 2 --latency 0s --troubles 0")
      == CommandResult { stdout: expected }
    expect run_simulation(two_films) == run_command("job --simulate")
  })
}

const readme: [u8] = embed "../README.md"
const small_job: [u8] = embed "../examples/small.job"

fn indented(text: Str) -> Text {
  text.lines().map(line => if line.is_empty() { "\n" } else { "    {line}\n" }).join("")
}

test "README.md's first example runs as shown" with scenarios {
  options = "-w 2 --pieces 1 --budget 30"
  expect readme.contains(indented(small_job.utf8_lossy()))
  expect readme.contains(indented("tmp/main examples/small.job --simulate {options}"))
  with_tool(() => {
    result = run_simulation(small_job, options)
    expect result.exit_code == 0 and readme.contains(indented(result.stdout))
  })
}

test "a run on threads gives the same films" with scenarios {
  with_tool(() => {
    result = run_command("job -w 3")
    expect result.exit_code == 0 and result.stdout.contains(two_films_converted)
  })
}

test "a job may be in a folder, and have comments, blank lines and CR LF" with scenarios {
  job = """
    # Two films
    film a  # the long one
      shots 1s 3 3

      shots 500ms 4 4 4
    film b
      shots 1s 1 3

    """
  expected = """
    FILM  FRAMES  WORKER  STARTED  FINISHED  AS
    a        0-5       1   0.000s    6.000s  planned
    a       6-13       2   0.000s    4.000s  planned
    a      14-17       1   6.000s    8.000s  planned
    b        0-3       2   4.000s    8.000s  planned

    FILM  FRAMES  CHECKSUM
    a         18  f017829abbf9e60f
    b          4  5e1d3f4369322ea1

    Finished 16.000s of work on 2 workers in 8.000s, with a tail of 0.000s.
    Backups wasted 0.000s of a budget of 1.600s.

    """
  with_tool(() => {
    scenarios.write_file("jobs/two.job", job.replace("\n", "\r\n"))
    expect run_command("jobs/two.job --simulate {simplified("-w 2 --pieces 2")}")
      == CommandResult { stdout: expected }
  })
}

test "whole microseconds may be in any unit, and a cost from 1ms up is rounded down"
    with scenarios {
  job = "film a\nshots 0.002ms 500000\nshots 41.6667ms 1000"
  expected = """
    FILM    FRAMES  WORKER  STARTED  FINISHED  AS
    a     0-500999       1   0.000s   42.666s  planned

    FILM  FRAMES  CHECKSUM
    a     501000  29ec248d1a27ab6b

    Finished 42.666s of work on 1 worker in 42.666s, with a tail of 0.000s.
    Backups wasted 0.000s of a budget of 4.267s.

    """
  expect_simulation(job, simplified("-w 1"), expected)
}

test "the help is printed" with scenarios {
  with_tool(() => {
    result = run_command(each("--help", "-h", "job --help"))
    expect result.exit_code == 0 and result.stderr == "" and result.stdout.contains("--workers")
  })
}

const all_silent = CommandResult {
  exit_code: 1,
  stderr: "rescue: every worker went silent for good before the job was done\n",
}

test "a job fails if no worker is left" with scenarios {
  with_tool(() => {
    mode = each("", "--simulate")
    expect run_command("- -w 1 {mode}", input: "{two_films}\nfreeze 1 at 1s") == all_silent
  })
}

test "a job fails if its last worker goes mute for good, though that one could still work"
    with scenarios {
  job = "film a\nshots 1s 5 5\nfreeze 1 at 1s\nmute 2 at 2s"
  with_tool(() => { expect run_simulation(job, simplified("-w 2")) == all_silent })
}

test "output that can't be written is an error" with scenarios {
  with_tool(() => {
    process = start_command(each("job --simulate", "--help", "-h"))
    process.close_output()
    expect process.wait_for_exit(1m) == 3
  })
}
