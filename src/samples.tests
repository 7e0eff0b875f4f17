// Jobs and troubles that the tests of several modules use.
import ./job { Job, Shot }
import ./save_points { SaveSettings }
import ./trouble { Ailment, Trouble }

// One film, in which every shot has 10 frames and takes 100ms.
pub fn even_job(shot_count: Size, save_settings: SaveSettings? = none) -> Job {
  var job = Job.new(save_settings)
  job.add_film("even", List.filled(shot_count, Shot { frames: 10, frame_cost: 10ms }))
  job
}

// In an even job, this saves at frames 20, 40, 60 and so on.
pub const every_other_shot = SaveSettings { interval: 200ms, cost: 30ms }

pub fn trouble_for(
  worker: Size,
  ailment: Ailment,
  start: Duration,
  length: Duration? = none,
) -> Trouble {
  Trouble { worker, ailment, start, length }
}

pub type Second = Int where 0 <= it <= 5

// When a generated trouble happens. There are few choices, so that troubles often meet or overlap.
pub data Spell { start: Second, length: Second }  // A length of 0 is for good.

pub fn Spell.to_trouble(self, worker: Size, ailment: Ailment) -> Trouble {
  trouble_for(worker, ailment, 1s * @start, if @length == 0 { none } else { 1s * @length })
}
