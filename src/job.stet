// The films to convert. They're laid end to end, so that one number names any frame of the job.
// *Work* is measured in the time that a healthy worker takes to do it.

// The most work in a job, and the latest time that its file can name. Time is counted in
// microseconds, and this leaves room for the slowest worker to do all of it.
pub const ten_years = 87_600h

// The frames from `start` up to, but not including, `end`.
pub data Span { start: Size, end: Size } where start < end

pub fn Span.has(self, frame: Int) -> Bool { @start <= frame < @end }

pub data Film { name: Text, span: Span }

// A run of frames that all cost the same, and can't be cut apart.
pub data Shot { frames: Size, frame_cost: Duration } where frames > 0 and frame_cost > 0s

pub type Job {
  pub readonly films: List<Film> = [],
  pub readonly frames: Size = 0,
  pub readonly work: Duration = 0s,
  // The allowed cuts, in order. Each is the first frame of a shot.
  pub readonly cuts: List<Size> = [],
  // These two have an item for each cut.
  frame_costs: List<Duration> = [],
  work_before_cuts: List<Duration> = [],
}

pub data TooMuchWork {}

pub fn Job.new() -> Job { Job {} }

pub fn Job.add_film(edit self, name: Str, shots: [Shot]) {
  require shots.size > 0

  start = @frames
  for shot in shots {
    if shot.frames > (ten_years - @work) / shot.frame_cost { fail TooMuchWork {} }
    @cuts.push(@frames)
    @frame_costs.push(shot.frame_cost)
    @work_before_cuts.push(@work)
    @frames += shot.frames
    @work += shot.frame_cost * shot.frames
  }

  @films.push(Film { name, span: Span { start, end: @frames } })
}

// Returns the work in all the frames before this one.
pub fn Job.work_before(self, frame: Size) -> Duration {
  require frame <= @frames

  shot = @cuts.partition_point(cut => cut <= frame) - 1
  @work_before_cuts[shot] + @frame_costs[shot] * (frame - @cuts[shot])
}

pub fn Job.work_in(self, span: Span) -> Duration {
  @work_before(span.end) - @work_before(span.start)
}

// Returns how many whole frames this much work converts, from the start of the job.
pub fn Job.frames_within(self, work: Duration) -> Size {
  require 0s <= work <= @work

  shot = @work_before_cuts.partition_point(before => before <= work) - 1
  @cuts[shot] + (work - @work_before_cuts[shot]) / @frame_costs[shot]
}

// Returns the first allowed cut that's after the frame `after`, if it's also before `before`.
pub fn Job.cut_between(self, after: Int, before: Int) -> Size? {
  claim if result is some(cut) { @cuts.has(cut) and after < cut < before }

  next = try @cuts.get(@cuts.partition_point(cut => cut <= after))
  if next < before { next } else { none }
}

// Returns all the allowed cuts that are after the frame `after` and before `before`.
pub fn Job.cuts_between(self, after: Int, before: Int) -> [Size] {
  later = @cuts[@cuts.partition_point(cut => cut <= after)..]
  later[..later.partition_point(cut => cut < before)]
}
