// Jobs that the tests of several modules use.
import ./job { Job, Shot }

// One film, in which every shot has 10 frames and takes 100ms.
pub fn even_job(shot_count: Size) -> Job {
  var job = Job.new()
  job.add_film("even", List.filled(shot_count, Shot { frames: 10, frame_cost: 10ms }))
  job
}
