// Finds work for the idle workers when the queue is empty.
part of coordinator

// The ranges that are predicted to finish last get the fastest helpers. While a worker is idle,
// this weighs every range at every report and save. So a range that has no news mustn't cost a
// search of the job's cuts, which is why attempts keep their prices and members their dead ends.
fn Coordinator.rescue(edit self, job: Job) {
  proved require identical(job, @job)

  if @tail_start is none {
    if @free_workers().is_empty() { return }
    @tail_start = @now
  }

  var helpers = @workers_for_help()
  if helpers.is_empty() { return }

  for id in @latest_first() {
    helper = helpers.last() else return
    if @help(job, id, helper) { helpers.pop() }
  }
}

// Returns the attempt that's predicted to win each range, with the latest to finish first.
fn Coordinator.latest_first(self) -> List<Size> {
  claim every id in result { @is_running(id) }

  var leaders = List<Size>()
  for member in @crew {
    id = member.attempt else continue
    if @attempts[id].fate is not :running { continue }
    if not @is_raced(id) or @leader(@attempts[id].piece) == id { leaders.push(id) }
  }

  leaders.sort_by_int(id => -@predicted_finish(id).micros())
  leaders
}

fn Coordinator.leader(self, piece: Size) -> Size? {
  @ledger.pieces[piece].racers.min_by(id => @predicted_finish(id))
}

// Returns whether the helper was used. A split comes first, since it wastes nothing, and what the
// owner keeps can still get a backup, for a smaller stake.
fn Coordinator.help(edit self, job: Job, id: Size, helper: Size) -> Bool {
  proved require identical(job, @job) and not @drain_has_begun(helper) and @is_measured(helper)
  proved require @is_running(id)

  owner = @crew[@attempts[id].worker]
  if owner.offer is not none and not @is_silent(owner) { return false }

  @offer_split(job, id, helper) catch no_split {
    @back_up(job, id, helper) catch no_backup {
      @leave_alone(id, no_split, no_backup)
      return false
    }
  }

  true
}

// This is decided again at every report, so it's only recorded for a laggard, and a new reason.
fn Coordinator.leave_alone(edit self, id: Size, no_split: NoSplit, no_backup: NoBackup) {
  if not @outlook(id).is_lagging() { return }
  edit reasons = @crew[@attempts[id].worker].left_alone_for
  if reasons.has(no_backup) { return }
  reasons.push(no_backup)
  @record(id, :left_alone(no_split, no_backup))
}

fn Coordinator.predicted_finish(self, id: Size) -> Duration { @outlook(id).finish() }

fn Coordinator.outlook(self, id: Size) -> Outlook {
  attempt = @attempts[id]
  member = @crew[attempt.worker]
  since = member.reported_at else (attempt.started_at + @latency)
  outlook = Outlook {
    span: attempt.whole_span(),
    price: attempt.whole_price,
    progress: attempt.progress,
    since,
    speed: member.speed,
  }

  if @is_silent(member) { outlook.after_silence(@now, @now - member.heard_at) } else { outlook }
}

fn Coordinator.situation(self, job: Job, helper: Size) -> Situation {
  Situation { job, tuning: @tuning, now: @now, helper: @crew[helper].speed, latency: @latency }
}
