// Decides what an idle worker could do for a range that's under way. These functions only predict
// and compare, and the coordinator acts on their answers.
import ./forecast { Outlook, Speed }
import ./job { Job, Span }
import ./tuning { Tuning }

// The moment of a decision, the speed of the worker that could help, and how long a message takes.
pub data Situation {
  job: read Job,
  tuning: read Tuning,
  now: Duration,
  helper: Speed,
  latency: Duration = 0s,
}

// When a range is predicted to be done if it's left alone, and when if it gets help.
pub data Prediction { alone: Duration, helped: Duration }

// Why a range isn't split.
pub table NoSplit | text: Str {
  turned_off      | "splits are off"
  silent          | "it's silent"
  racing          | "it's in a race"
  no_cut_left     | "no cut is left"
  too_little_gain | "a split would gain too little"
}

// Why a range gets no backup.
pub table NoBackup | text: Str {
  not_first        | "a backup wouldn't be first"
  too_little_gain  | "a backup would gain too little"
  over_budget      | "a backup is over the budget"
}

pub data Split { cut: Size, prediction: Prediction }

// A smaller gain is less than the help costs, or is lost in the error of the estimates.
fn Situation.is_worthwhile(self, prediction: Prediction) -> Bool {
  prediction.alone - prediction.helped > max(@tuning.setup, @tuning.report_every)
}

fn Situation.helper_finish(self, start: Size, end: Size) -> Duration {
  @fresh_finish(@job.price(@tuning.setup, Span { start, end }))
}

// Returns when the helper would finish a fresh attempt that has this price.
fn Situation.fresh_finish(self, price: Duration) -> Duration {
  @now + @latency + @helper.time_for(price)
}

fn Situation.predict_split(self, owner: Outlook, cut: Size) -> Prediction {
  Prediction {
    alone: owner.finish(),
    helped: max(owner.reaches(@job, @tuning.setup, cut), @helper_finish(cut, owner.span.end)),
  }
}

// Returns the split at this cut, if it's worthwhile.
pub fn Situation.split_at(self, owner: Outlook, cut: Size) -> Split? {
  prediction = @predict_split(owner, cut)
  if @is_worthwhile(prediction) { Split { cut, prediction } } else { none }
}

// Returns the split that gets the range done soonest, of those at cuts that the owner shouldn't
// have reached when the offer arrives.
pub fn Situation.best_split(self, owner: Outlook) -> Split fails NoSplit {
  (setup, end) = (@tuning.setup, owner.span.end)
  inside = @job.cuts_between(owner.progress.frame, end)
  cuts = inside[inside.partition_point(cut => owner.reaches(@job, setup, cut) <= @now + @latency)..]

  // The helper is only given its order once the promise has come back.
  agreed = Situation { ..self, now: @now + @latency * 2 }

  // A later cut is worse for the owner and better for the helper, so the best one is on one side
  // or the other of where their times cross.
  crossing =
    cuts.partition_point(cut => owner.reaches(@job, setup, cut) < agreed.helper_finish(cut, end))
  nearest = cuts[max(crossing - 1, 0)..min(crossing + 1, cuts.size)]
  best =
    nearest.min_by(cut => agreed.predict_split(owner, cut).helped) else fail NoSplit.no_cut_left
  agreed.split_at(owner, best) else fail NoSplit.too_little_gain
}

// A search that found no split. Waiting only makes the helper later and leaves fewer cuts, so the
// same search would fail at any later time too.
pub type DeadEnd {
  owner: Outlook,
  helper: Speed,
  latency: Duration,
  last_cut_at: Duration?,  // when the owner should reach its last cut, if it has one left
}

pub fn Situation.dead_end(self, owner: Outlook) -> DeadEnd {
  last_cut = @job.cuts_between(owner.progress.frame, owner.span.end).last()
  last_cut_at = last_cut.map(cut => owner.reaches(@job, @tuning.setup, cut))
  DeadEnd { owner, helper: @helper, latency: @latency, last_cut_at }
}

// Returns what `best_split` would fail with, if nothing but the time has changed since.
pub fn DeadEnd.reason(self, later: Situation, owner: Outlook) -> NoSplit? {
  if owner != @owner or later.helper != @helper or later.latency != @latency { return none }
  has_cut_left = @last_cut_at is some(time) and time > later.now + later.latency
  if has_cut_left { :too_little_gain } else { :no_cut_left }
}

// Returns the prediction for a backup, which would take `price` of work, if it's worthwhile.
pub fn Situation.backup(self, price: Duration, rivals: [Outlook]) -> Prediction fails NoBackup {
  require rivals.size > 0

  // A backup is predicted to finish before every attempt that it races.
  claim if succeeds {
    result.helped == @fresh_finish(price)
      and every rival in rivals { result.helped < rival.finish() }
  }

  var alone = rivals[0].finish()
  for rival in rivals[1..] { alone = min(alone, rival.finish()) }
  prediction = Prediction { alone, helped: @fresh_finish(price) }
  if prediction.helped >= alone { fail NoBackup.not_first }
  if not @is_worthwhile(prediction) { fail NoBackup.too_little_gain }
  prediction
}
