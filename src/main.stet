// rescue [OPTIONS] JOB
//
// Converts a job of made-up films, and prints who finished each range.
import cli
import io
import ./job_file
import ./options { Options }
import ./simulation
import ./summary
import ./threads

fn main() -> u8 {
  options = cli.read<Options>("rescue") catch e { return cli.report(e) }
  bytes = io.reader_or_stdin(options.job.path()).read_all() catch e {
    return io.report(2, "rescue: {e}")
  }

  text = bytes.utf8() else return io.report(2, "rescue: the job isn't UTF-8 text")
  job = job_file.parse(text) catch e {
    return io.report(2, "rescue: line {e.line_number}: {e.problem.message}")
  }

  tuning = options.tuning(job)
  run = if options.simulate {
    simulation.run(job, tuning, [], options.latency, (_, _) => {})
  } else {
    threads.run(job, tuning, [])
  }

  io.write_stdout(summary.describe(job, run)) catch e {
    return io.report(3, "rescue: the output is incomplete: {e}")
  }

  0
}
