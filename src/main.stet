// rescue [OPTIONS] JOB
//
// Converts a job of made-up films, and prints who finished each range.
import cli
import io
import ./job_file
import ./options { Options }
import ./simulation
import ./summary
import ./threads

fn main() -> u8 {
  options = cli.read<Options>("rescue", prints_help: false) catch e {
    if e.reason is not :help { return cli.report(e) }
    return print(e.help.map(line => "{line}\n").join(""))
  }

  bytes = io.reader_or_stdin(options.job.path()).read_all() catch e {
    return io.report(2, "rescue: {e}")
  }

  text = bytes.utf8() else return io.report(2, "rescue: the job isn't UTF-8 text")
  file = job_file.parse(text, options.workers, options.save_settings()) catch e {
    return io.report(2, "rescue: line {e.line_number}: {e.problem.message}")
  }

  job = file.job
  tuning = options.tuning(file)
  troubles = options.all_troubles(file)
  run = if options.simulate {
    simulation.run(job, tuning, troubles, options.latency, (_, _) => {})
  } else {
    threads.run(job, tuning, troubles)
  }

  if not run.ledger.is_complete() {
    return io.report(1, "rescue: every worker went silent for good before the job was done")
  }

  print(summary.describe(job, troubles, run))
}

// Returns the exit code.
fn print(text: Str) -> u8 {
  io.write_stdout(text) catch e { return io.report(3, "rescue: the output is incomplete: {e}") }

  0
}
