// rescue JOB
//
// Reads a job of made-up films, and says what's in it.
import cli
import io
import ./job_file

// Converts made-up films on unreliable workers, and rescues the ranges that lag.
data Options {
  job: cli.FileOrDash,  // the job file, or - for standard input
}

Options is cli.Cli { job as "JOB" }

fn main() -> u8 {
  options = cli.read<Options>("rescue") catch e { return cli.report(e) }
  bytes = io.reader_or_stdin(options.job.path()).read_all() catch e {
    return io.report(2, "rescue: {e}")
  }

  text = bytes.utf8() else return io.report(2, "rescue: the job isn't UTF-8 text")
  job = job_file.parse(text) catch e {
    return io.report(2, "rescue: line {e.line_number}: {e.problem.message}")
  }

  Console.print("{job.films.size} films, {job.frames} frames, {job.work} of work")
  0
}
