// Jobs that the tests of several modules use.
import ./job { Job, Shot }
import ./save_points { SaveSettings }

// One film, in which every shot has 10 frames and takes 100ms.
pub fn even_job(shot_count: Size, save_settings: SaveSettings? = none) -> Job {
  var job = Job.new(save_settings)
  job.add_film("even", List.filled(shot_count, Shot { frames: 10, frame_cost: 10ms }))
  job
}

// In an even job, this saves at frames 20, 40, 60 and so on.
pub const every_other_shot = SaveSettings { interval: 200ms, cost: 30ms }
