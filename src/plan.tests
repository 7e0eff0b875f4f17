import ./job { Shot }
import ./samples { even_job }

test "an even film is divided evenly, as far as its cuts allow" {
  expect first_cuts(even_job(12), 1) == []
  expect first_cuts(even_job(12), 4) == [30, 60, 90]
  expect first_cuts(even_job(3), 1000) == [10, 20]
}

test "pieces are equal in work and not in frames, and each film starts a new one" {
  var job = even_job(1)
  cheap = Shot { frames: 10, frame_cost: 10ms }
  job.add_film("uneven", [Shot { frames: 10, frame_cost: 30ms }, cheap, cheap, cheap])
  expect first_cuts(job, 2) == [10, 20]
}
