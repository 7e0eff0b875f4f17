// Estimates speeds and finishing times from reports.
import ./job { Job, Span }
import ./messages { Progress, Timing }
import ./trouble { max_slowdown }

// Work done for each unit of time, so a healthy worker's is 1. So is an unmeasured worker's.
pub type Speed {
  pub readonly ratio: F64 = 1.0,
  pub readonly is_measured: Bool = false,
  has_slowed: Bool = false,  // whether anything has ever been measured below full speed
}

pub fn Speed.unmeasured() -> Speed { Speed {} }

// Moves the estimate toward what was just measured: halfway, if that took as long as `memory`. The
// first measurement that covers any time sets it outright.
pub fn Speed.observe(edit self, work: Duration, elapsed: Duration, memory: Duration) {
  require work >= 0s, elapsed >= 0s, memory > 0s
  claim @is_measured == (old @is_measured or elapsed > 0s)

  if not @is_measured and elapsed == 0s { return }

  past = if @is_measured { memory } else { 0s }
  remembered = @ratio * past.float_seconds()
  blended = (remembered + work.float_seconds()) / (past + elapsed).float_seconds()

  // A worker that measures as stopped would otherwise seem never to finish.
  @ratio = max(blended, 1.0 / F64(max_slowdown))
  @is_measured = true
  if work < elapsed { @has_slowed = true }
}

// Full speed is no news of a worker that's been measured at that and no other. Blending it in would
// only change how the ratio is rounded, but that decides ties between healthy workers, which idling
// mustn't move.
pub fn Speed.observe_idle(edit self, timing: Timing, memory: Duration) {
  is_news = not @is_measured or @has_slowed or timing.work < timing.elapsed
  if is_news { @observe(timing.work, timing.elapsed, memory) }
}

pub fn Speed.time_for(self, work: Duration) -> Duration {
  Duration.from_float_seconds(work.float_seconds() / @ratio)
    else panic("the slowest worker's time for the largest job fits in a Duration")
}

// What's expected of an attempt: that from `since` on, it goes on from `progress` at `speed`.
pub data Outlook {
  span: Span,
  price: Duration,  // of the span, so it's the effort at which the attempt is done
  progress: Progress,
  since: Duration,
  speed: Speed,
  is_silent: Bool = false,
}

// Nothing says when a silence will end, so it's expected to last as long again. That leaves a short
// one alone, and makes a long one look worse and worse.
pub fn Outlook.after_silence(self, now: Duration, silence: Duration) -> Outlook {
  Outlook { ..self, since: now + silence, is_silent: true }
}

// Whether the worker is silent, or is clearly slower than a healthy one.
pub fn Outlook.is_lagging(self) -> Bool { @is_silent or @speed.ratio < 0.7 }

// Returns when the attempt should have converted the frames before `end`, saving on the way.
pub fn Outlook.reaches(self, job: Job, setup: Duration, end: Size) -> Duration {
  @reaches_effort(job.price(setup, Span { start: @span.start, end }))
}

pub fn Outlook.finish(self) -> Duration { @reaches_effort(@price) }

fn Outlook.reaches_effort(self, effort: Duration) -> Duration {
  @since + @speed.time_for(effort - @progress.effort)
}
