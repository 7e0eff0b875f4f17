// What the coordinator records about a run.
import ./job { Job, Span }
import ./ledger { Output }
import ./messages { Progress }
import ./policy { NoBackup, NoSplit, Prediction }

// Why an attempt was started.
pub type Origin = planned | split | backup | retry

pub type Fate =
  | running  // it's still in the race for its piece
  | won(at: Duration)
  | lost       // it was stopped in favor of another attempt at its piece
  | abandoned  // its worker was silent for too long, and its piece was queued again

// The prices are kept so that a prediction needn't search the job's cuts. They're proved to be what
// `Job.price` would give (`has_true_prices`).
pub data Attempt {
  worker: Size,
  piece: Size,
  first_frame: Size,
  span: Span,  // the frames that it may still win, which those in its accepted saves have left
  price: Duration,  // of `span`, which is what a backup of it stakes
  whole_price: Duration,  // of `whole_span`, which is its effort when it's done
  origin: Origin,
  started_at: Duration,
  progress: Progress,  // as it was last reported
  fate: Fate = :running,
  stake: Size? = none,            // the backup whose reservation pays for this attempt if it loses
  is_settled: Bool = false,       // whether the worker has reported its end, so `progress` is final
  held_saves: List<Output> = [],  // those that have arrived during a race, in order
  saved_at: Duration? = none,     // when its last save was accepted
}

// Its *whole* span includes the frames of its accepted saves, as its reported effort does.
pub fn Attempt.whole_span(self) -> Span { Span { start: @first_frame, end: @span.end } }

pub fn Attempt.shorten(edit self, job: Job, setup: Duration, span: Span) {
  @span = span
  @price = job.price(setup, span)
  @whole_price = job.price(setup, @whole_span())
}

// Whether this racer's save of the point has arrived. Saves arrive in order.
pub fn Attempt.has_saved(self, point: Size) -> Bool {
  @held_saves.last() is some(save) and save.span.end >= point
}

// Returns the work that it has reported since its last accepted save, or all of it if it has none.
pub fn Attempt.unsaved_effort(self, job: Job, setup: Duration) -> Duration {
  if @span.start == @first_frame { return @progress.effort }
  @progress.effort - setup - job.work_through_save(@first_frame, @span.start)
}

pub type Action =
  | split(helper_attempt: Size, offered_cut: Size, Prediction)
  | split_refused(offered_cut: Size)
  | split_withdrawn(promised_cut: Size)
  | backup(backup_attempt: Size, Prediction)
  | left_alone(NoSplit, NoBackup)
  | retry  // the laggard was abandoned

// What was done about a lagging attempt, which had the frames in `span` at the time.
pub data Decision { at: Duration, laggard: Size, span: Span, action: Action }
