// The command line.
import cli
import ./job { Job }
import ./tuning { Tuning, WorkerCount }

type Delay = Duration where 0s <= it <= 1m, "has to be from 0s to 1m"
type Period = Duration where 1ms <= it <= 24h, "has to be from 1ms to 24h"
type PieceCount = Int where 1 <= it <= 1_000_000

// Converts made-up films on unreliable workers, and rescues the ranges that lag.
pub data Options {
  job: cli.FileOrDash,       // the job file, or - for standard input
  workers: WorkerCount = 8,  // how many workers there are
  pieces: PieceCount = 4,    // how many pieces to plan for each worker
  setup: Delay = 10ms,       // the work that each attempt does before its first frame
  report_every: Period?,     // how often workers report (default: 1/200 of a worker's share)
  simulate: Bool,            // use a simulated clock and no threads, for a quick run that repeats
  latency: Delay = 100us,    // how long a simulated message takes
}

pub Options is cli.Cli { job as "JOB", workers as "-w --workers" }

pub fn Options.tuning(self, job: Job) -> Tuning {
  // Defaults follow the size of the job, so that one of seconds and one of hours behave alike.
  share = (job.work + @setup * job.films.size) / @workers
  Tuning {
    workers: @workers,
    pieces_per_worker: @pieces,
    setup: @setup,
    report_every: @report_every else max(share / 200, 5ms),
  }
}
