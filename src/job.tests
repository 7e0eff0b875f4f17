type Small = Int where 1 <= it <= 5
type SmallShots = List<(Small, Small)> where 1 <= it.size <= 8

test "a job agrees with a plain list of frames" (shots: SmallShots) {
  var job = Job.new(), costs = List<Int>(), cuts = List<Int>()
  job.add_film("a", shots.map(((frames, cost)) => Shot { frames, frame_cost: 1us * cost }))
  for (frames, cost) in shots {
    cuts.push(costs.size)
    costs.grow_by(frames, cost)
  }

  expect job.frames == costs.size and job.work == 1us * costs.sum()
  for frame in 0..=costs.size {
    work = 1us * costs[..frame].sum()
    expect job.work_before(frame) == work and job.frames_within(work) == frame
    expect job.is_cut(frame) == cuts.has(frame)
    if frame > 0 { expect job.frames_within(work - 1us) == frame - 1 }
    for end in frame..=costs.size {
      expect job.cut_between(frame, end) == cuts.first_where(cut => frame < cut < end)
      expect job.cuts_between(frame, end) == cuts.filter(cut => frame < cut < end)
    }
  }
}

test "a job holds ten years of work, and no more" {
  var job = Job.new()
  job.add_film("a", [Shot { frames: 87_600, frame_cost: 1h }])
  expect job.add_film("b", [Shot { frames: 1, frame_cost: 1us }]) fails TooMuchWork {}
}
