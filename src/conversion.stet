// One attempt at a range of frames, as its worker sees it.
import ./job { Job, Span, work_grows }
import ./ledger { Output }
import ./messages { Progress }

pub type Conversion {
  attempt: Size,
  setup: Duration,
  pub readonly span: Span,
  pub readonly frame: Size,  // the first frame that isn't converted yet
  // The worker doesn't convert this frame or any later one. It's the end of the span, except while
  // a split is being negotiated.
  pub readonly limit: Size,
  effort: Duration = 0s,
  checksum: u64 = 0,
} where setup >= 0s
  claim @span.start <= @frame <= @limit <= @span.end
  claim every method except [promise, withdraw] { @limit == old @limit }

// Whether the effort so far is too little for the next frame, and no more than the setup and the
// frames before the limit take.
pub spec fn Conversion.is_within_limit(self, job: Job) -> Bool {
  reached = job.work_up_to(@span.start) + @effort.micros() - @setup.micros()
  reached < job.work_up_to(@frame + 1) and reached <= job.work_up_to(@limit)
}

pub fn Conversion.new(attempt: Size, span: Span, setup: Duration) -> Conversion {
  Conversion { attempt, setup, span, frame: span.start, limit: span.end }
}

pub fn Conversion.progress(self) -> Progress {
  claim result.frame == @frame and result.effort == @effort

  Progress { frame: @frame, effort: @effort }
}

pub fn Conversion.output(self) -> Output? {
  if @frame < @span.end { return none }
  Output { attempt: @attempt, span: @span, checksum: @checksum }
}

// Returns the work that's left before the limit.
pub fn Conversion.work_left(self, job: Job) -> Duration {
  @setup + job.work_before(@limit) - job.work_before(@span.start) - @effort
}

pub fn Conversion.is_negotiating(self) -> Bool { @limit < @span.end }

// Promises not to pass the first allowed cut from `offered` on that hasn't been reached, and
// returns that cut.
pub fn Conversion.promise(edit self, job: Job, offered: Size) -> Size? {
  claim if result is some(cut) {
    job.cuts.has(cut) and @frame < cut < @span.end and cut >= offered and @limit == cut
  }

  claim @frame == old @frame and @span == old @span
  claim if result is none { @limit == old @limit }
  claim if (old self).is_within_limit(job) { @is_within_limit(job) }

  cut = try job.cut_between(max(@frame, offered - 1), @span.end)
  @limit = cut
  cut
}

pub fn Conversion.confirm(edit self) {
  claim @span.start == old @span.start and @span.end == old @limit and @frame == old @frame

  @span = Span { start: @span.start, end: @limit }
}

pub fn Conversion.withdraw(edit self) { @limit = @span.end }

// Does this much more work, or as much as is left before the limit.
pub fn Conversion.advance(edit self, job: Job, work: Duration) {
  claim @is_within_limit(job)

  @effort += min(work, @work_left(job))
  proof work_grows(job, @span.start, @frame + 1)
  proof work_grows(job, @span.start, @limit)
  if @effort <= @setup { return }

  reached = job.frames_within(job.work_before(@span.start) + @effort - @setup)
  prove reached <= @limit by {
    if reached > @limit { work_grows(job, @limit, reached) }
  }

  prove reached >= @span.start by {
    if reached < @span.start { work_grows(job, reached + 1, @span.start) }
  }

  @checksum = @checksum +% convert_frames(@frame, reached)
  @frame = reached
}

// The synthetic work: hashes each frame's number. The hashes are added, so that a film's checksum
// doesn't depend on where it was cut, but changes if a frame is missed or counted twice.
pub fn convert_frames(start: Size, end: Size) -> u64 {
  var checksum: u64 = 0
  for frame in start..end {
    var hash = (u64(frame) +% 1) *% 0x9e37_79b9_7f4a_7c15
    hash = (hash ^ (hash >> 30)) *% 0xbf58_476d_1ce4_e5b9
    checksum = checksum +% (hash ^ (hash >> 27))
  }

  checksum
}
