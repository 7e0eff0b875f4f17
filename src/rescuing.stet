// Finds work for the idle workers when the queue is empty.
part of coordinator

// The ranges that are predicted to finish last get the fastest helpers.
fn Coordinator.rescue(edit self, job: Job) {
  var helpers = @free_workers()
  if helpers.is_empty() { return }

  for id in @latest_first(job) {
    helper = helpers.last() else return
    if @help(job, id, helper) { helpers.pop() }
  }
}

fn Coordinator.latest_first(self, job: Job) -> List<Size> {
  var finishes = List<(Duration, Size)>()
  for member in @crew {
    if member.attempt is some(id) and @attempts[id].fate is :running {
      finishes.push((-@outlook(id).finish(job, @tuning.setup), id))
    }
  }

  finishes.sort()
  finishes.map(((_, id)) => id)
}

// Returns whether the helper was used.
fn Coordinator.help(edit self, job: Job, id: Size, helper: Size) -> Bool {
  outlook = @outlook(id)
  is_negotiating = @crew[@attempts[id].worker].offer is not none
  if not @tuning.allows_splits or outlook.is_silent or is_negotiating { return false }

  split = @situation(job, helper).best_split(outlook) catch _ { return false }
  @offer_split(id, helper, split.cut)
  true
}

fn Coordinator.outlook(self, id: Size) -> Outlook {
  attempt = @attempts[id]
  member = @crew[attempt.worker]
  since = member.reported_at else attempt.started_at
  outlook = Outlook { span: attempt.span, progress: attempt.progress, since, speed: member.speed }
  if @is_silent(member) { outlook.after_silence(@now, @now - member.heard_at) } else { outlook }
}

fn Coordinator.situation(self, job: Job, helper: Size) -> Situation {
  Situation { job, tuning: @tuning, now: @now, helper: @crew[helper].speed }
}
