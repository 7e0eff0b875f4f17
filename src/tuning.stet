// What the coordinator and the workers agree on before a run. Every time in a run is counted from
// its start.
import ./job { ten_years }

// Each worker has a thread, the coordinator has another, and the runtime starts at most 256.
pub type WorkerCount = Int where 1 <= it <= 255

pub data Tuning {
  workers: WorkerCount,
  pieces_per_worker: Size = 4,
  setup: Duration = 10ms,  // the work that every attempt does before its first frame
  report_every: Duration = 10ms,
  give_up_after: Duration = 1s,  // the silence after which an attempt is abandoned
  allows_splits: Bool = true,
  budget: Duration = 0s,                // the most work that races may waste
  drains: Map<Size, Duration> = Map(),  // by worker, when it stops counting as free
} where pieces_per_worker > 0 and 0s <= setup <= ten_years and report_every > 0s

// How long a worker can go unheard before it counts as silent.
pub fn Tuning.patience(self) -> Duration { @report_every * 3 }
