// The films to convert. They're laid end to end, so that one number names any frame of the job.
// *Work* is measured in the time that a healthy worker takes to do it.
import ./save_points { SavePoints, SaveSettings }

part proofs/job

// The most work in a job, and the latest time that its file can name. Time is counted in
// microseconds, and this leaves room for the slowest worker to do all of it.
pub const ten_years = 87_600h

// Neither a setup, nor a span's frames, nor its saves take more than ten years.
pub const max_price = ten_years * 3

// The frames from `start` up to, but not including, `end`.
pub data Span { start: Size, end: Size } where start < end

pub fn Span.has(self, frame: Int) -> Bool { @start <= frame < @end }

pub data Film { name: Text, span: Span }

// A run of frames that all cost the same, and can't be cut apart.
pub data Shot { frames: Size, frame_cost: Duration } where frames > 0 and frame_cost > 0s

pub type Job {
  pub readonly films: List<Film> = [],
  pub readonly frames: Size = 0,
  pub readonly work: Duration = 0s,  // of the frames alone
  pub readonly save_settings: SaveSettings?,
  pub readonly saves: SavePoints,
  // The allowed cuts, in order. Each is the first frame of a shot.
  pub readonly cuts: List<Size> = [],
  // These two have an item for each cut.
  frame_costs: List<Duration> = [],
  work_before_cuts: List<Duration> = [],
}
  claim @frame_costs.size == @cuts.size and @work_before_cuts.size == @cuts.size
  claim @shot_start(0) == 0 and @work_before_shot(0) == 0 and 0s <= @work <= ten_years
  claim every shot in 0..@cuts.size { @adds_up(shot) }
  claim every shot in 0..@cuts.size {
    every later in shot + 1..=@cuts.size { @shot_start(shot) < @shot_start(later) }
  }
  claim every film in @films { @cuts.has(film.span.start) }

// The work in all the frames before this one, added up a frame at a time. Claims count work in
// microseconds, since arithmetic on a Duration is clamped.
pub spec fn Job.work_up_to(self, end: Int) -> Int {
  opaque
  if end <= 0 { 0 } else { @work_up_to(end - 1) + @frame_cost(end - 1) }
}

// The work of the frames from `start` up to `end`, and of the saves strictly between those two.
pub spec fn Job.work_between(self, start: Int, end: Int) -> Int {
  @work_up_to(end) - @work_up_to(start) + @saves.work_up_to(end) - @saves.work_up_to(start + 1)
}

// The same, with any save at `point` itself.
pub spec fn Job.work_through(self, start: Int, point: Int) -> Int {
  @work_between(start, point) + @saves.work_up_to(point + 1) - @saves.work_up_to(point)
}

// A frame costs what the last shot to start by then says. The 1 only saves the lemmas from having
// to leave out an empty job.
spec fn Job.frame_cost(self, frame: Int) -> Int {
  shot = @cuts.find_last_where(cut => cut <= frame) else return 1
  (@frame_costs.get(shot) else 0s).micros()
}

pub data TooMuchWork {}

pub fn Job.new(save_settings: SaveSettings? = none) -> Job {
  Job { save_settings, saves: SavePoints.new(save_settings?.cost else 0s) }
}

pub fn Job.add_film(edit self, name: Str, shots: [Shot]) {
  require shots.size > 0

  // Each shot adds one allowed cut, at its first frame, and its frames have its cost.
  claim if succeeds {
    @cuts.size == old @cuts.size + shots.size
      and every index, shot in shots { @has_shot(old @cuts.size + index, shot) }
  }

  start = @frames
  spec first = @cuts.size
  for index, shot in shots {
    invariant @cuts.size == first + index and @shot_start(first) == start

    if shot.frames > (ten_years - @work) / shot.frame_cost { fail TooMuchWork {} }
    @cuts.push(@frames)
    @frame_costs.push(shot.frame_cost)
    @work_before_cuts.push(@work)
    @frames += shot.frames
    @work += shot.frame_cost * shot.frames
  }

  span = Span { start, end: @frames }
  @films.push(Film { name, span })
  @add_save_points(span)
  if @saves.work > ten_years - @work { fail TooMuchWork {} }
}

// Each is the film's first cut with an interval's work since its start, or since the point before.
fn Job.add_save_points(edit self, film: Span) {
  settings = @save_settings else return
  var last = film.start
  for cut in copy @cuts_between(film.start, film.end) {
    if @work_before(cut) - @work_before(last) < settings.interval { continue }
    @saves.add(cut)
    last = cut
  }
}

// Returns the work in all the frames before this one.
pub fn Job.work_before(self, frame: Size) -> Duration {
  require frame <= @frames, @frames > 0
  claim result.micros() == @work_up_to(frame) and 0s <= result <= @work

  shot = @cuts.partition_point(cut => cut <= frame) - 1
  proof work_within_shot(self, shot, frame)
  proof work_within_shot(self, shot, @cuts[shot])
  proof work_is_within_job(self, frame)
  @work_before_cuts[shot] + @frame_costs[shot] * (frame - @cuts[shot])
}

pub fn Job.work_in(self, span: Span) -> Duration {
  claim result.micros() == @work_up_to(span.end) - @work_up_to(span.start)

  @work_before(span.end) - @work_before(span.start)
}

// A span's *price* is all the work of a fresh attempt at it: a setup, its frames and its saves. An
// attempt's *effort* is the work that it has done so far.
pub fn Job.price(self, setup: Duration, span: Span) -> Duration {
  claim if 0s <= setup <= ten_years {
    result.micros() == setup.micros() + @work_between(span.start, span.end) and result <= max_price
  }

  setup + @work_with_saves(span)
}

// Returns the work of a span's frames, and of the saves strictly inside it.
fn Job.work_with_saves(self, span: Span) -> Duration {
  claim result.micros() == @work_between(span.start, span.end)

  @work_in(span) + @saves.work_before(span.end) - @saves.work_before(span.start + 1)
}

// Returns the work from `start` until the save at `point` is done.
pub fn Job.work_through_save(self, start: Size, point: Size) -> Duration {
  claim result.micros() == @work_through(start, point)

  @work_before(point)
    - @work_before(start)
    + @saves.work_before(point + 1)
    - @saves.work_before(start + 1)
}

// Returns how many whole frames this much work converts, from the start of the job.
pub fn Job.frames_within(self, work: Duration) -> Size {
  require 0s <= work <= @work, @frames > 0
  claim result <= @frames and @work_up_to(result) <= work.micros() < @work_up_to(result + 1)

  shot = @work_before_cuts.partition_point(before => before <= work) - 1
  frame = @cuts[shot] + (work - @work_before_cuts[shot]) / @frame_costs[shot]
  proof frames_within_shot(self, shot, work.micros(), frame)
  frame
}

pub fn Job.is_cut(self, frame: Size) -> Bool {
  claim result == @cuts.has(frame)

  @cut_between(frame - 1, frame + 1) is not none
}

// Returns the first allowed cut that's after the frame `after`, if it's also before `before`.
pub fn Job.cut_between(self, after: Int, before: Int) -> Size? {
  claim if result is some(cut) { @cuts.has(cut) and after < cut < before }
  claim every cut in @cuts {
    if after < cut < before { result is some(first) and first <= cut }
  }

  next = try @cuts.get(@cuts.partition_point(cut => cut <= after))
  if next < before { next } else { none }
}

// Returns all the allowed cuts that are after the frame `after` and before `before`.
pub fn Job.cuts_between(self, after: Int, before: Int) -> [Size] {
  later = @cuts[@cuts.partition_point(cut => cut <= after)..]
  later[..later.partition_point(cut => cut < before)]
}
