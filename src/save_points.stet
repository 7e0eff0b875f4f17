// Where workers save, and the work that it takes them.
import ./job { TooMuchWork, ten_years }

// How much work on frames there should be between saves, and the work that one save takes.
pub data SaveSettings { interval: Duration, cost: Duration } where interval > 0s and cost >= 0s

// A job's save points. A save comes before the frame that its point names.
pub type SavePoints {
  pub readonly cost: Duration,       // of one save
  pub readonly work: Duration = 0s,  // of one save at every point
  points: List<Size> = [],
} where cost >= 0s
  claim @work.micros() == @cost.micros() * @points.size and 0s <= @work <= ten_years
  claim every place, point in @points {
    every earlier in 0..place { @points[earlier] < point }
  }

// The work of the saves at the points before this frame, in microseconds.
pub spec fn SavePoints.work_up_to(self, end: Int) -> Int {
  opaque
  @cost.micros() * @points.count(point => point < end)
}

pub fn SavePoints.new(cost: Duration) -> SavePoints { SavePoints { cost } }

pub fn SavePoints.add(edit self, point: Size) {
  require (@points.last() else -1) < point

  if @cost > ten_years - @work { fail TooMuchWork {} }
  @points.push(point)
  @work += @cost
}

pub fn SavePoints.work_before(self, end: Int) -> Duration {
  claim result.micros() == @work_up_to(end) and 0s <= result <= @work

  @cost * @points.partition_point(point => point < end)
}

// Returns the first point that's after the frame `after`, if it's also before `before`.
pub fn SavePoints.first_between(self, after: Int, before: Int) -> Size? {
  claim if result is some(point) { after < point < before }

  // It misses no save's work.
  claim if after < before { @work_up_to(result else before) == @work_up_to(after + 1) }

  next = try @points.get(@points.partition_point(point => point <= after))
  if next < before { next } else { none }
}

pub proof fn saves_grow(saves: SavePoints, start: Int, end: Int) {
  require start <= end
  claim saves.work_up_to(start) <= saves.work_up_to(end)
}
