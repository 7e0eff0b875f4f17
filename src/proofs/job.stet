// Shows that a job's tables give the work that adding up its frames would.
part of job

// The end of the job stands in for the start of one more shot.
spec fn Job.shot_start(self, shot: Int) -> Int { @cuts.get(shot) else @frames }

spec fn Job.work_before_shot(self, shot: Int) -> Int {
  (@work_before_cuts.get(shot) else @work).micros()
}

spec fn Job.shot_size(self, shot: Int) -> Int { @shot_start(shot + 1) - @shot_start(shot) }

spec fn Job.shot_cost(self, shot: Int) -> Int { (@frame_costs.get(shot) else 0s).micros() }

spec fn Job.has_shot(self, index: Int, shot: Shot) -> Bool {
  @shot_size(index) == shot.frames and @shot_cost(index) == shot.frame_cost.micros()
}

spec fn Job.adds_up(self, shot: Int) -> Bool {
  @shot_cost(shot) > 0
    and @work_before_shot(shot + 1) == @work_before_shot(shot) + @shot_cost(shot) * @shot_size(shot)
}

proof fn work_within_shot(job: Job, shot: Int, frame: Int) {
  require 0 <= shot < job.cuts.size, job.shot_start(shot) <= frame <= job.shot_start(shot + 1)
  claim job.work_up_to(frame)
    == job.work_before_shot(shot) + job.shot_cost(shot) * (frame - job.shot_start(shot))
  decreases (frame, shot)

  if frame > job.shot_start(shot) {
    work_within_shot(job, shot, frame - 1)
  } else if shot > 0 {
    work_within_shot(job, shot - 1, frame)
  }
}

proof fn frames_within_shot(job: Job, shot: Int, work: Int, frame: Int) {
  require 0 <= shot < job.cuts.size
  require job.work_before_shot(shot) <= work <= job.work_before_shot(shot + 1)
  require frame == job.shot_start(shot) + (work - job.work_before_shot(shot)) / job.shot_cost(shot)
  claim frame <= job.frames and job.work_up_to(frame) <= work < job.work_up_to(frame + 1)

  prove job.shot_start(shot + 1) <= job.frames

  work_within_shot(job, shot, frame)
}

proof fn work_is_within_job(job: Job, frame: Int) {
  require 0 <= frame <= job.frames, job.frames > 0
  claim 0 <= job.work_up_to(frame) <= job.work.micros()

  work_within_shot(job, job.cuts.size - 1, job.frames)
  work_grows(job, 0, frame)  // The work starts at 0, and only grows.
}

// Every frame takes some work.
pub proof fn work_grows(job: Job, start: Int, end: Int) {
  require 0 <= start <= end
  claim job.work_up_to(end) - job.work_up_to(start) >= end - start
  decreases end

  if start < end { work_grows(job, start, end - 1) }
}
