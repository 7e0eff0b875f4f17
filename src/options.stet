// The command line.
import cli
import ./job { Job }
import ./job_file { JobFile }
import ./save_points { SaveSettings }
import ./trouble { Trouble }
import ./tuning { Tuning, WorkerCount }

type Delay = Duration where 0s <= it <= 1m, "has to be from 0s to 1m"
type Period = Duration where 1ms <= it <= 24h, "has to be from 1ms to 24h"
type Percent = Int where 0 <= it <= 1000
type PieceCount = Int where 1 <= it <= 1_000_000
type TroubleCount = Int where 0 <= it <= 1_000_000

// Converts made-up films on unreliable workers, and rescues the ranges that lag.
pub data Options {
  job: cli.FileOrDash,       // the job file, or - for standard input
  workers: WorkerCount = 8,  // how many workers there are
  pieces: PieceCount = 4,    // how many pieces to plan for each worker
  setup: Delay = 10ms,       // the work that each attempt does before its first frame
  report_every: Period?,     // how often workers report (default: 1/200 of a worker's share)
  give_up_after: Period?,    // the silence that ends an attempt (default: a worker's share)
  budget: Percent = 10,      // the most that backups may waste, as a percentage of the work
  no_splits: Bool,           // never split a range
  save_every: Period?,       // the work between a worker's saves (default: it never saves)
  save_cost: Delay?,         // the work that one save takes (default: 0s)
  troubles: TroubleCount?,   // random troubles (default: half of --workers, if the job has none)
  seed: Int = 1,             // chooses the random troubles
  simulate: Bool,            // use a simulated clock and no threads, for a quick run that repeats
  latency: Delay = 100us,    // how long a simulated message takes
} where save_cost is none or save_every is not none, "--save-cost needs --save-every"

pub Options is cli.Cli { job as "JOB", workers as "-w --workers" }

// Returns about how long healthy workers would take. Defaults follow it, so that a job of seconds
// and one of hours behave alike. It counts a setup for each piece that's asked for, though the plan
// may differ. The random troubles depend on that.
fn Options.share(self, job: Job) -> Duration {
  piece_count = min(job.cuts.size, max(job.films.size, @workers * @pieces))
  (job.work + @setup * piece_count) / @workers
}

pub fn Options.save_settings(self) -> SaveSettings? {
  SaveSettings { interval: try @save_every, cost: @save_cost else 0s }
}

pub fn Options.tuning(self, file: JobFile) -> Tuning {
  job = file.job
  Tuning {
    workers: @workers,
    pieces_per_worker: @pieces,
    setup: @setup,
    report_every: @report_every else max(@share(job) / 200, 5ms),
    give_up_after: @give_up_after else max(@share(job), 100ms),
    allows_splits: not @no_splits,
    budget: job.work * @budget / 100,
    drains: file.drains,
  }
}

pub fn Options.all_troubles(self, file: JobFile) -> List<Trouble> {
  count = @troubles else if file.troubles.is_empty() { @workers.ceil_div(2) } else { 0 }
  file.troubles + trouble.draw(@seed, count, @workers, @share(file.job))
}
