// Decides what an idle worker could do for a range that's under way. These functions only predict
// and compare, and the coordinator acts on their answers.
import ./forecast { Outlook, Speed }
import ./job { Job }
import ./tuning { Tuning }

// The moment of a decision, and the speed of the worker that could help.
pub data Situation { job: read Job, tuning: Tuning, now: Duration, helper: Speed }

// When a range is predicted to be done if it's left alone, and when if it gets help.
pub data Prediction { alone: Duration, helped: Duration }

// Why a range gets no help.
pub type Reason = no_cut_left | too_little_gain

pub data Split { cut: Size, prediction: Prediction }

// A smaller gain is less than the help costs, or is lost in the error of the estimates.
fn Situation.is_worthwhile(self, prediction: Prediction) -> Bool {
  prediction.alone - prediction.helped > max(@tuning.setup, @tuning.report_every)
}

fn Situation.helper_finish(self, start: Size, end: Size) -> Duration {
  @now + @helper.time_for(@tuning.setup + @job.work_before(end) - @job.work_before(start))
}

fn Situation.predict_split(self, owner: Outlook, cut: Size) -> Prediction {
  Prediction {
    alone: owner.finish(@job, @tuning.setup),
    helped: max(owner.reaches(@job, @tuning.setup, cut), @helper_finish(cut, owner.span.end)),
  }
}

// Returns the split at this cut, if it's worthwhile.
pub fn Situation.split_at(self, owner: Outlook, cut: Size) -> Split? {
  prediction = @predict_split(owner, cut)
  if @is_worthwhile(prediction) { Split { cut, prediction } } else { none }
}

// Returns the split that gets the range done soonest, of those at cuts that the owner shouldn't
// have reached yet.
pub fn Situation.best_split(self, owner: Outlook) -> Split fails Reason {
  (setup, end) = (@tuning.setup, owner.span.end)
  inside = @job.cuts_between(owner.progress.frame, end)
  cuts = inside[inside.partition_point(cut => owner.reaches(@job, setup, cut) <= @now)..]

  // A later cut is worse for the owner and better for the helper, so the best one is on one side
  // or the other of where their times cross.
  crossing = cuts.partition_point(cut => owner.reaches(@job, setup, cut) < @helper_finish(cut, end))
  nearest = cuts[max(crossing - 1, 0)..min(crossing + 1, cuts.size)]
  best = nearest.min_by(cut => @predict_split(owner, cut).helped) else fail Reason.no_cut_left
  @split_at(owner, best) else fail Reason.too_little_gain
}
