// All that passes between the coordinator and a worker. Messages may be slow, but those in each
// direction arrive in order. A worker only gets a new attempt once it has reported the end of its
// last one, so a message never needs to say which attempt it's about.
import ./job { Span }
import ./ledger { Output }

pub type Order =
  | start(attempt: Size, span: Span)
  | stop  // the attempt's output is no longer wanted

pub data Letter { worker: Size, order: Order }

pub data Progress {
  frame: Size,       // the first frame that isn't converted yet
  effort: Duration,  // the work done so far, with the setup and any part of a frame
}

pub type News =
  | idle  // there's no attempt in hand
  | working(Progress)
  | finished(Progress, Output)
  | stopped(Progress)

pub data Report { worker: Size, sent_at: Duration, news: News }
