// All that passes between the coordinator and a worker. Messages may be slow, but those in each
// direction arrive in order. A worker only gets a new attempt once it has reported the end of its
// last one, so a message never needs to say which attempt it's about.
import ./job { Span }
import ./ledger { Output }

pub type Order =
  | start(attempt: Size, span: Span)
  | offer(cut: Size)  // asks for a promise not to pass this cut
  | confirm           // the range now ends at the promised cut
  | withdraw          // the promise is void
  | stop              // the attempt's output is no longer wanted

pub data Letter { worker: Size, order: Order }

pub data Progress {
  frame: Size,       // the first frame that isn't converted yet
  effort: Duration,  // the work done so far, with the setup and any part of a frame
}

// The work that an idle worker could have done in the time since its last report. Its first report
// covers no time.
pub data Timing { work: Duration = 0s, elapsed: Duration = 0s }

pub type News =
  | idle(Timing)  // there's no attempt in hand
  | working(Progress)
  | promised(Progress, cut: Size)  // the offered cut, or the next one if that's been reached
  | refused(Progress)              // there's no cut left to promise
  | saved(Progress, Output)        // the progress is as it's sent, and may be past the save
  | finished(Progress, Output)
  | stopped(Progress)

pub fn News.progress(self) -> Progress? {
  match self {
    :idle(_) => none
    :working(progress) | :promised(progress, _) | :refused(progress) => progress
    :saved(progress, _) | :finished(progress, _) | :stopped(progress) => progress
  }
}

pub data Report { worker: Size, sent_at: Duration, news: News }
