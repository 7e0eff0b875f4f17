import random
import ./job { Shot }
import ./messages { Progress }
import ./samples { even_job, every_other_shot }

const usual = Tuning { workers: 2, setup: 10ms, report_every: 10ms }

fn slowed(slowdown: Int) -> Speed {
  var speed = Speed.unmeasured()
  speed.observe(1s, 1s * slowdown, 1s)
  speed
}

// An attempt at frames 0 to 99 of an even job, which got to `frame` at time 0.
fn attempt_at(frame: Size, slowdown: Int) -> Outlook {
  progress = Progress { frame, effort: 10ms + 10ms * frame }
  Outlook {
    span: Span { start: 0, end: 100 },
    price: 1010ms,
    progress,
    since: 0s,
    speed: slowed(slowdown),
  }
}

fn best_cut(frame: Size, slowdown: Int, helper_slowdown: Int, now: Duration) -> Size {
  job = even_job(10)
  situation = Situation { job, tuning: usual, now, helper: slowed(helper_slowdown) }
  situation.best_split(attempt_at(frame, slowdown)).cut
}

test "a split shares the frames that are left by speed" {
  expect best_cut(20, 1, 1, 0s) == 60
  expect best_cut(20, 3, 1, 0s) == 40
  expect best_cut(20, 1, 3, 0s) == 80
}

test "a split is beyond the owner's progress, and beyond what it has done since it reported" {
  expect best_cut(20, 100, 1, 0s) == 30
  expect best_cut(20, 100, 1, 10s) == 40
}

test "a range isn't split in its last shot, or for a helper that's too slow" {
  expect best_cut(90, 100, 1, 0s) fails :no_cut_left
  expect best_cut(20, 1, 10, 0s) fails :too_little_gain
}

// A backup that starts at time 0 takes 1010ms.
fn backup_against(rivals: [Outlook]) -> Prediction {
  job = even_job(10)
  Situation { job, tuning: usual, now: 0s, helper: slowed(1) }.backup(rivals[0].price, rivals)
}

fn finishing_at(time: Duration) -> Outlook { Outlook { ..attempt_at(0, 1), since: time - 1s } }

test "a backup has to be clearly first, so a tie isn't enough" {
  expect backup_against([finishing_at(1010ms)]) fails :not_first
  expect backup_against([finishing_at(1020ms)]) fails :too_little_gain
  expect backup_against([finishing_at(1021ms)]) == Prediction { alone: 1021ms, helped: 1010ms }
}

test "a backup has to beat every rival, and to make up the frames that they've done" {
  expect backup_against([attempt_at(50, 9), attempt_at(0, 3)]).alone == 3s
  expect backup_against([attempt_at(50, 9), attempt_at(90, 9)]) fails :not_first
}

test "a helper's prediction counts the saves inside its own range" {
  job = even_job(10, every_other_shot)
  situation = Situation { job, tuning: usual, now: 0s, helper: slowed(1) }
  laggard = Outlook { ..attempt_at(0, 4), price: 1010ms + 30ms * 4 }
  expect situation.backup(laggard.price, [laggard]) == Prediction { alone: 4480ms, helped: 1130ms }

  // Nobody saves at the cut.
  expect situation.best_split(laggard)
    == Split { cut: 20, prediction: Prediction { alone: 4480ms, helped: 900ms } }
}

type Small = Int where 1 <= it <= 9
type ShotSizes = List<Small> where 1 <= it.size <= 12

test "the search finds what trying every cut finds" (
  sizes: ShotSizes,
  owner: Small,
  helper: Small,
) {
  var job = Job.new()
  job.add_film("a", sizes.map(frames => Shot { frames, frame_cost: 10ms }))
  situation = Situation { job, tuning: usual, now: 0s, helper: slowed(helper) }
  outlook = Outlook {
    ..attempt_at(0, owner),
    span: Span { start: 0, end: job.frames },
    price: 10ms + job.work,
  }

  alone = 10ms * job.frames * owner
  var soonest = alone
  for cut in job.cuts[1..] {
    soonest = min(soonest, max(10ms * cut * owner, (10ms + 10ms * (job.frames - cut)) * helper))
  }

  if alone - soonest > 10ms {
    expect situation.best_split(outlook).prediction == Prediction { alone, helped: soonest }
  } else {
    expect situation.best_split(outlook) fails _
  }
}

test "a dead end only gives the answer that a new search would" (sizes: ShotSizes, seed: Int) {
  var rng = random.new(seed), job = Job.new(each(none, every_other_shot))
  job.add_film("a", sizes.map(frames => Shot { frames, frame_cost: 10ms }))
  span = Span { start: 0, end: job.frames }
  var owner = Outlook { ..attempt_at(0, 1), span, price: job.price(10ms, span) }
  var situation = Situation { job, tuning: usual, now: 0s, helper: slowed(20) }
  var dead_end: DeadEnd? = none
  for _ in 0..200 {
    match rng.below(12) {
      0 => situation.helper = slowed([1, 3, 20][rng.below(3)])
      1 => situation.latency = 30ms * rng.below(3)
      2 => owner.speed = slowed([1, 3, 20][rng.below(3)])
      3 => owner.progress = attempt_at(rng.below(job.frames), 1).progress
      4 => owner.since = situation.now
      else => situation.now += 10ms
    }

    remembered = dead_end?.reason(situation, owner)
    _ = situation.best_split(owner) catch reason {
      if remembered is none { dead_end = situation.dead_end(owner) }
      expect dead_end?.reason(situation, owner) == reason
      continue
    }

    expect remembered is none
  }
}
