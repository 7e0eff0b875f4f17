// What the coordinator records about a run.
import ./job { Span }
import ./messages { Progress }
import ./policy { NoBackup, NoSplit, Prediction }

// Why an attempt was started.
pub type Origin = planned | split | backup | retry

pub type Fate =
  | running  // it's still in the race for its piece
  | won(at: Duration)
  | lost       // it was stopped in favor of another attempt at its piece
  | abandoned  // its worker was silent for too long, and its piece was queued again

pub data Attempt {
  worker: Size,
  piece: Size,
  span: Span,
  origin: Origin,
  started_at: Duration,
  progress: Progress,  // as it was last reported
  fate: Fate = :running,
  stake: Size? = none,       // the backup whose reservation pays for this attempt if it loses
  is_settled: Bool = false,  // whether the worker has reported its end, so `progress` is final
}

pub type Action =
  | split(helper_attempt: Size, offered_cut: Size, Prediction)
  | split_refused(offered_cut: Size)
  | split_withdrawn(promised_cut: Size)
  | backup(backup_attempt: Size, Prediction)
  | left_alone(NoSplit, NoBackup)
  | retry  // the laggard was abandoned

// What was done about a lagging attempt, which had the frames in `span` at the time.
pub data Decision { at: Duration, laggard: Size, span: Span, action: Action }
