type Small = Int where 1 <= it <= 5
type SmallShots = List<(Small, Small)> where 1 <= it.size <= 8

test "a job agrees with a plain list of frames" (shots: SmallShots) {
  var job = Job.new(), costs = List<Int>(), cuts = List<Int>()
  job.add_film("a", shots.map(((frames, cost)) => Shot { frames, frame_cost: 1us * cost }))
  for (frames, cost) in shots {
    cuts.push(costs.size)
    costs.grow_by(frames, cost)
  }

  expect job.frames == costs.size and job.work == 1us * costs.sum()
  for frame in 0..=costs.size {
    work = 1us * costs[..frame].sum()
    expect job.work_before(frame) == work and job.frames_within(work) == frame
    expect job.is_cut(frame) == cuts.has(frame)
    if frame > 0 { expect job.frames_within(work - 1us) == frame - 1 }
    for end in frame..=costs.size {
      expect job.cut_between(frame, end) == cuts.first_where(cut => frame < cut < end)
      expect job.cuts_between(frame, end) == cuts.filter(cut => frame < cut < end)
    }
  }
}

test "a job holds ten years of work, and no more" {
  var job = Job.new()
  job.add_film("a", [Shot { frames: 87_600, frame_cost: 1h }])
  expect job.add_film("b", [Shot { frames: 1, frame_cost: 1us }]) fails TooMuchWork {}
}

// Each film is given as the frames in its shots, and every frame costs 1s.
fn save_points(interval: Duration, films: [List<Int>]) -> List<Size> {
  var job = Job.new(SaveSettings { interval, cost: 0s }), points = List<Size>()
  for film in films {
    job.add_film("a", film.map(frames => Shot { frames, frame_cost: 1s }))
  }

  while job.saves.first_between(points.last() else -1, job.frames + 1) is some(point) {
    points.push(point)
  }

  points
}

test "a save point is the first cut with enough work since the last, and each film starts afresh" {
  expect save_points(3s, [[2, 1, 1, 3, 1], [2, 2, 1]]) == [3, 7, 12]
  expect save_points(3s + 1us, [[2, 1, 1, 3, 1]]) == [4]
  expect save_points(1ms, [[1, 1], [5], [1, 1]]) == [1, 8]
  expect save_points(1h, [[1, 1], [1, 1]]) == []
}

test "a span's work has the saves that are strictly inside it" (
  shots: SmallShots,
  interval: Small,
) {
  var job = Job.new(SaveSettings { interval: 3us * interval, cost: 1ms })
  job.add_film("a", shots.map(((frames, cost)) => Shot { frames, frame_cost: 1us * cost }))

  var points = List<Int>(), frame = 0, unsaved = 0
  for (frames, cost) in shots {
    if unsaved >= 3 * interval {
      points.push(frame)
      unsaved = 0
    }

    frame += frames
    unsaved += frames * cost
  }

  for start in 0..job.frames {
    for end in start + 1..=job.frames {
      span = Span { start, end }
      inside = points.filter(point => start < point < end)
      expect job.work_with_saves(span) == job.work_in(span) + 1ms * inside.size
      expect job.saves.first_between(start, end) == inside.first()
    }
  }
}

test "saves count toward the ten years, even those of an earlier film" {
  var job = Job.new(SaveSettings { interval: 1h, cost: 1m })
  job.add_film("a", [Shot { frames: 87_599, frame_cost: 1h }, Shot { frames: 59, frame_cost: 1m }])
  expect job.work == ten_years - 1m
  expect job.add_film("b", [Shot { frames: 1, frame_cost: 1us }]) fails TooMuchWork {}
}
