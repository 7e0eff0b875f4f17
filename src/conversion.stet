// One attempt at a range of frames, as its worker sees it.
import ./job { Job, Span, work_grows }
import ./ledger { Output }
import ./messages { Progress }
import ./save_points { saves_grow }

pub type Conversion {
  attempt: Size,
  setup: Duration,
  pub readonly span: Span,
  pub readonly frame: Size,  // the first frame that isn't converted yet
  // The worker doesn't convert this frame or any later one. It's the end of the span, except while
  // a split is being negotiated.
  pub readonly limit: Size,
  effort: Duration = 0s,
  saved_to: Size,     // the first frame that isn't in a save
  checksum: u64 = 0,  // of the frames from there on
  unsent_saves: Deque<Output> = Deque(),
} where setup >= 0s
  claim @span.start <= @saved_to <= @frame <= @limit <= @span.end and @saved_to < @limit
  claim every method except [promise, withdraw] { @limit == old @limit }

// Whether the effort so far is too little for the next frame, and no more than the setup and the
// frames and saves before the limit take.
pub spec fn Conversion.is_within_limit(self, job: Job) -> Bool {
  work = @effort.micros() - @setup.micros()
  work < job.work_between(@span.start, @frame + 1) and work <= job.work_between(@span.start, @limit)
}

pub fn Conversion.new(attempt: Size, span: Span, setup: Duration) -> Conversion {
  Conversion { attempt, setup, span, frame: span.start, limit: span.end, saved_to: span.start }
}

pub fn Conversion.progress(self) -> Progress {
  claim result.frame == @frame and result.effort == @effort

  Progress { frame: @frame, effort: @effort }
}

pub fn Conversion.output(self) -> Output? {
  if @frame < @span.end { return none }
  @unsaved_output()
}

fn Conversion.unsaved_output(self) -> Output {
  Output { attempt: @attempt, span: Span { start: @saved_to, end: @frame }, checksum: @checksum }
}

// Returns the oldest save that's done and hasn't been taken.
pub fn Conversion.take_save(edit self) -> Output? { @unsent_saves.pop_front() }

// Returns the work that's left before there's a save or an output to send, or none if it will have
// to wait at a promised cut first.
pub fn Conversion.work_until_output(self, job: Job) -> Duration? {
  if @next_save_point(job) is some(point) { return @effort_through_save(job, point) - @effort }
  if @limit < @span.end { none } else { @work_left(job) }
}

// Returns the work that's left before the limit.
fn Conversion.work_left(self, job: Job) -> Duration {
  job.price(@setup, Span { start: @span.start, end: @limit }) - @effort
}

// There's no save at the limit, since the range may end there.
fn Conversion.next_save_point(self, job: Job) -> Size? {
  job.saves.first_between(@saved_to, @limit)
}

fn Conversion.effort_through_save(self, job: Job, point: Size) -> Duration {
  @setup + job.work_through_save(@span.start, point)
}

// Promises not to pass the first allowed cut from `offered` on that hasn't been reached, and
// returns that cut.
pub fn Conversion.promise(edit self, job: Job, offered: Size) -> Size? {
  claim if result is some(cut) {
    job.cuts.has(cut) and @frame < cut < @span.end and cut >= offered and @limit == cut
  }

  claim @frame == old @frame and @span == old @span
  claim if result is none { @limit == old @limit }
  claim if (old self).is_within_limit(job) { @is_within_limit(job) }

  cut = try job.cut_between(max(@frame, offered - 1), @span.end)
  @limit = cut
  cut
}

pub fn Conversion.confirm(edit self) {
  claim @span.start == old @span.start and @span.end == old @limit and @frame == old @frame

  @span = Span { start: @span.start, end: @limit }
}

pub fn Conversion.withdraw(edit self) { @limit = @span.end }

// Does this much more work, or as much as is left before the limit.
pub fn Conversion.advance(edit self, job: Job, work: Duration) {
  claim @is_within_limit(job)

  @effort += min(work, @work_left(job))
  while @next_save_point(job) is some(point) and @effort >= @effort_through_save(job, point) {
    invariant @effort.micros() - @setup.micros() <= job.work_between(@span.start, @limit)

    @convert_up_to(point)
    @unsent_saves.push_back(@unsaved_output())
    @saved_to = point
    @checksum = 0
  }

  has_saved = @saved_to > @span.start
  since_save = @effort - if has_saved { @effort_through_save(job, @saved_to) } else { @setup }
  proof work_grows(job, @saved_to, @frame + 1)
  proof saves_grow(job.saves, @saved_to + 1, @frame + 1)
  if since_save <= 0s { return }

  // Any work beyond the next save point has gone into its save, which isn't done yet.
  var position = job.work_before(@saved_to) + since_save
  next_point = @next_save_point(job)
  if next_point is some(point) { position = min(position, job.work_before(point)) }
  reached = job.frames_within(position)

  spec stop = next_point else @limit
  proof work_grows(job, @saved_to, stop)
  prove reached <= stop by {
    if reached > stop { work_grows(job, stop, reached) }
  }

  prove reached >= @saved_to by {
    if reached < @saved_to { work_grows(job, reached + 1, @saved_to) }
  }

  prove if reached < stop { job.work_up_to(reached + 1) <= job.work_up_to(stop) } by {
    work_grows(job, reached + 1, stop)
  }

  proof work_grows(job, stop, stop + 1)
  proof saves_grow(job.saves, @saved_to + 1, reached + 1)
  proof saves_grow(job.saves, @limit, @limit + 1)
  @convert_up_to(reached)
}

fn Conversion.convert_up_to(edit self, end: Size) {
  proved require @saved_to <= end <= @limit

  @checksum = @checksum +% convert_frames(@frame, end)
  @frame = end
}

// The synthetic work: hashes each frame's number. The hashes are added, so that a film's checksum
// doesn't depend on where it was cut, but changes if a frame is missed or counted twice.
pub fn convert_frames(start: Size, end: Size) -> u64 {
  var checksum: u64 = 0
  for frame in start..end {
    var hash = (u64(frame) +% 1) *% 0x9e37_79b9_7f4a_7c15
    hash = (hash ^ (hash >> 30)) *% 0xbf58_476d_1ce4_e5b9
    checksum = checksum +% (hash ^ (hash >> 27))
  }

  checksum
}
