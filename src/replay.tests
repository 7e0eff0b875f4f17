// Works out from a run's messages what the coordinator knew at each moment, and checks each start
// against that. It shares no code with the coordinator or the forecasts.
import ./history { Fate, Origin }
import ./job { Span }
import ./messages { Letter, Progress, Report }
import ./policy { Prediction }
import ./simulation { Sent }
import ./tuning { Tuning }

// An attempt, as far as the coordinator has heard.
pub data Heard {
  worker: Size,
  first_frame: Size,
  span: Span,  // without the frames of its accepted saves
  origin: Origin,
  started_at: Duration,
  effort: Duration = 0s,
  reported_at: Duration? = none,
  has_ended: Bool = false,  // whether `effort` is final
  heard_at: Duration = 0s,
  offered_cut: Size? = none,
  promise: Promise? = none,
  last_promised_cut: Size? = none,  // kept after the answer, which its worker may be waiting for
  fate: Fate = :running,
  charged_loser: Size? = none,  // for a backup, the attempt whose loss is its cost
  was_told_to_stop: Bool = false,
  arrived_saves: List<Size> = [],  // their points
  accepted_saves: Size = 0,
  saved_at: Duration = 0s,
}

// Returns the frames of its that have been accepted.
pub fn Heard.accepted_span(self) -> Span? {
  end = if @fate is :won(_) { @span.end } else { @span.start }
  if end > @first_frame { Span { start: @first_frame, end } } else { none }
}

// A promised cut, its worker's range then, when it was predicted to reach the cut and the end, and
// every worker's speed as it was then known.
pub data Promise {
  cut: Size,
  span: Span,
  reaches_cut: Duration,
  reaches_end: Duration,
  speeds: List<F64>,
}

// The decisions that show in the messages.
pub type Move =
  | split(helper_attempt: Size, offered_cut: Size, Prediction)
  | refusal(offered_cut: Size)
  | withdrawal(promised_cut: Size)
  | backup(backup_attempt: Size, Prediction)
  | retry

pub data Event { at: Duration, laggard: Size, span: Span, move: Move }

pub data Contact {
  latest_attempt: Size? = none,
  speed: F64 = 1.0,
  is_measured: Bool = false,
  was_always_healthy: Bool = true,
  heard_at: Duration = 0s,
  sent_at: Duration? = none,
  gone_from: Duration?,  // when it goes silent for good, which is all that no message shows
}

pub data Replay {
  tuning: Tuning,
  latency: Duration,
  frame_costs: List<Duration>,
  save_points: List<Size>,
  save_cost: Duration?,  // none if saving is off
  workers: List<Contact>,
  attempts: List<Heard> = [],
  on_the_way: Deque<Report> = Deque(),
  events: List<Event> = [],
  confirmed: Size? = none,  // the attempt that the next start takes frames from
  tail_start: Duration? = none,
  now: Duration = 0s,
}

pub fn Replay.see(edit self, now: Duration, sent: Sent) {
  match sent {
    :report(report) => @on_the_way.push_back(report)
    :order(letter) => {
      while @next_arrival() is some(arrival) and arrival <= now { @hear_next_reports() }
      @see_order(letter)
    }
  }
}

// Hears the reports that arrived after the last order, until the run was over.
pub fn Replay.finish(edit self) {
  while not @is_over() and not @on_the_way.is_empty() { @hear_next_reports() }
}

fn Replay.is_over(self) -> Bool {
  @accepted_frames() == @frame_costs.size
    and @attempts.all(attempt => attempt.has_ended or @is_silent(attempt.worker))
}

fn Replay.accepted_frames(self) -> Int {
  @attempts.filter_map(attempt => attempt.accepted_span()).sum(span => span.end - span.start)
}

fn Replay.next_arrival(self) -> Duration? { (try @on_the_way.first()).sent_at + @latency }

fn Replay.hear_next_reports(edit self) {
  for worker in 0..@workers.size {
    if not @attempts.is_empty() and @is_free(worker) { @begin_tail() }
  }

  if not @attempts.is_empty() {
    @check_no_frames_wait()
    @check_no_backup_was_missed()
  }

  expect @attempts.all(attempt => attempt.fate is not :lost or attempt.was_told_to_stop)

  @now = @next_arrival() else panic("a report is on its way")
  while @next_arrival() == @now and @on_the_way.pop_front() is some(report) { @hear(report) }
}

// Each offer that's waiting for an answer may keep one worker idle. If any more could take a queued
// piece, no frames are waiting for a worker.
fn Replay.check_no_frames_wait(self) {
  if @workers_for(:planned).size <= @open_offers() { return }

  var frames_in_hand = @accepted_frames()
  for id, attempt in @attempts {
    span = attempt.span
    if attempt.fate is :running and @racers(span)[0] == id {
      frames_in_hand += span.end - span.start
    }
  }

  expect frames_in_hand == @frame_costs.size
}

// Likewise, no range lacks a backup that even the slowest free worker should give it.
fn Replay.check_no_backup_was_missed(self) {
  idle = @workers_for(:backup)
  if idle.size <= @open_offers() { return }

  slowest =
    idle.map(worker => @workers[worker].speed).min_by(speed => speed) else panic("a worker is idle")
  for id, attempt in @attempts {
    span = attempt.span
    if attempt.fate is not :running { continue }
    racers = @racers(span)
    if racers[0] != id { continue }

    if racers.any(racer => @is_negotiating(@attempts[racer])) { continue }
    if @most_waste() + @work(span) > @tuning.budget { continue }
    worthwhile_after = @fresh_finish(slowest, span) + max(@tuning.setup, @tuning.report_every)
    expect racers.any(racer => @reaches(racer, span.end) <= worthwhile_after)
  }
}

fn Replay.open_offers(self) -> Size { @attempts.count(attempt => @is_negotiating(attempt)) }

fn Replay.is_negotiating(self, attempt: Heard) -> Bool {
  attempt.offered_cut is not none and not attempt.has_ended and not @is_silent(attempt.worker)
}

// All but one of the attempts in each race will lose.
fn Replay.most_waste(self) -> Duration {
  var waste = 0s
  for id, attempt in @attempts {
    if attempt.fate is :lost and attempt.has_ended {
      waste += @unsaved_effort(attempt)
    } else if attempt.fate is :lost
        or (attempt.fate is :running and @racers(attempt.span)[0] != id) {
      waste += @work(attempt.span)
    }
  }

  waste
}

// Returns the work that an attempt has reported since its last accepted save.
pub fn Replay.unsaved_effort(self, attempt: Heard) -> Duration {
  if attempt.accepted_saves == 0 { return attempt.effort }
  saved = Span { start: attempt.first_frame, end: attempt.span.start }
  attempt.effort - @work(saved) - (@save_cost else panic("it has saved"))
}

fn Replay.begin_tail(edit self) { @tail_start = @tail_start else @now }

// The decision was for the range as it stands, unless it's given.
fn Replay.record(edit self, laggard: Size, move: Move, span: Span? = none) {
  @events.push(Event { at: @now, laggard, span: span else @attempts[laggard].span, move })
}

fn Replay.hear(edit self, report: Report) {
  if report.news is :idle(timing) and @workers[report.worker].sent_at is some(before) {
    elapsed = report.sent_at - before
    contact = @workers[report.worker]
    is_still_healthy = contact.is_measured and contact.was_always_healthy and timing.work == elapsed
    if not is_still_healthy { @blend(report.worker, timing.work, elapsed) }
  }

  @workers[report.worker].heard_at = @now
  @workers[report.worker].sent_at = report.sent_at
  progress = report.news.progress() else return
  id = @latest_attempt(report.worker)
  @attempts[id].heard_at = @now
  @measure(id, report.sent_at, progress)
  match report.news {
    :idle(_) | :working(_) => {}
    :saved(_, save) => if @attempts[id].fate is :running { @hear_save(id, save.span.end) }
    :promised(_, cut) => {
      reaches_end = @reaches(id, @attempts[id].span.end)
      speeds = @workers.map(contact => contact.speed)
      @attempts[id].promise = Promise {
        cut,
        span: @attempts[id].span,
        reaches_cut: @reaches(id, cut),
        reaches_end,
        speeds,
      }

      @attempts[id].last_promised_cut = cut
    }
    :refused(_) => @record(id, :refusal(@take_offer(id)))
    :stopped(_) => @attempts[id].has_ended = true
    :finished(_, _) => {
      @attempts[id].has_ended = true
      if @attempts[id].fate is :running { @win(id) }
    }
  }
}

fn Replay.hear_save(edit self, id: Size, point: Size) {
  @attempts[id].arrived_saves.push(point)
  for rival in @racers(@attempts[id].span) {
    if rival < id and not @attempts[rival].arrived_saves.has(point) { @lose(rival) }
  }

  @accept_saves(@attempts[id].span)
}

// Accepts every save that has arrived from the only attempt at these frames, if there's just one.
fn Replay.accept_saves(edit self, span: Span) {
  [id] = @racers(span) else return
  edit attempt = @attempts[id]
  if attempt.accepted_saves == attempt.arrived_saves.size { return }

  attempt.accepted_saves = attempt.arrived_saves.size
  attempt.saved_at = @now
  attempt.span = Span {
    start: attempt.arrived_saves[attempt.accepted_saves - 1],
    end: attempt.span.end,
  }
}

fn Replay.win(edit self, id: Size) {
  for rival in @racers(@attempts[id].span) {
    if rival != id { @lose(rival) }
  }

  @attempts[id].fate = :won(@now)
}

// A loser is charged to its own backup, unless it's the oldest in the race, and then to the next.
fn Replay.lose(edit self, id: Size) {
  racers = @racers(@attempts[id].span)
  @attempts[if id == racers[0] { racers[1] } else { id }].charged_loser = id
  @attempts[id].fate = :lost
  @accept_saves(@attempts[id].span)
}

// A period in which the worker was at a cut that it had promised isn't counted.
fn Replay.measure(edit self, id: Size, sent_at: Duration, progress: Progress) {
  was_at_cut = @attempts[id].last_promised_cut is some(cut)
    and @attempts[id].effort
      <= @work(Span { start: @attempts[id].first_frame, end: cut })
      <= progress.effort
  if @attempts[id].reported_at is some(before) and not was_at_cut {
    @blend(@attempts[id].worker, progress.effort - @attempts[id].effort, sent_at - before)
  }

  @attempts[id].reported_at = sent_at
  @attempts[id].effort = progress.effort
}

// A speed is the work that was or could have been done in the latest period over its length, as if
// one report period at the speed that was known had come just before. Nothing comes before the
// first period that has any length, and a silence isn't counted.
fn Replay.blend(edit self, worker: Size, work: Duration, elapsed: Duration) {
  period = @tuning.report_every
  if elapsed > period * 3 { return }

  edit contact = @workers[worker]
  if contact.is_measured {
    total = contact.speed * period.float_seconds() + work.float_seconds()
    contact.speed = max(total / (period + elapsed).float_seconds(), 0.001)
  } else if elapsed > 0s {
    contact.speed = max(work.float_seconds() / elapsed.float_seconds(), 0.001)
    contact.is_measured = true
  }

  if work != elapsed { contact.was_always_healthy = false }
}

fn Replay.see_order(edit self, letter: Letter) {
  if letter.order is :start(_, span) { return @see_start(letter.worker, span) }

  id = @latest_attempt(letter.worker)
  match letter.order {
    :start(_, _) => {}
    :offer(cut) => {
      @begin_tail()
      @attempts[id].offered_cut = cut
    }
    :confirm => @confirmed = id
    :withdraw => {
      _ = @take_offer(id)
      promise = @take_promise(id)
      @record(id, :withdrawal(promise.cut), promise.span)
    }
    :stop => @see_stop(id)
  }
}

fn Replay.take_offer(edit self, id: Size) -> Size {
  @attempts[id].offered_cut.take() else panic("an answer follows an offer")
}

fn Replay.take_promise(edit self, id: Size) -> Promise {
  @attempts[id].promise.take() else panic("a split is only confirmed or withdrawn after a promise")
}

// A start counts as a backup if any of its frames is being converted, whatever step sent it.
fn Replay.see_start(edit self, worker: Size, span: Span) {
  earlier = @attempts.filter(attempt => overlap(attempt.span, span))
  accepted = @attempts.filter_map(attempt => attempt.accepted_span())
  expect @is_idle(worker) and not accepted.any(each => overlap(each, span))

  origin: Origin = if @confirmed.take() is some(owner) {
    @see_split(owner, worker, span)
    :split
  } else if not @racers(span).is_empty() {
    @see_backup(worker, span)
    :backup
  } else if earlier.is_empty() {
    :planned
  } else {
    :retry
  }

  expect @workers_for(origin).has(worker)

  // A faster free worker is only passed over if it's kept for an offer. A split's helper was chosen
  // earlier, when its offer was made.
  faster = @workers_for(origin).count(other => @workers[other].speed > @workers[worker].speed)
  expect origin is :split or faster <= @open_offers()

  @workers[worker].latest_attempt = @attempts.size
  @attempts.push(Heard { worker, first_frame: span.start, span, origin, started_at: @now })
}

fn Replay.see_backup(edit self, helper: Size, span: Span) {
  rivals = @racers(span)
  helped = @fresh_finish(@workers[helper].speed, span)
  least_gain = max(@tuning.setup, @tuning.report_every)
  for rival in rivals {
    expect @attempts[rival].span == span and helped + least_gain < @reaches(rival, span.end)
  }

  leader = rivals.min_by(rival => @reaches(rival, span.end)) else panic("a backup has a rival")
  @begin_tail()
  @record(leader, :backup(@attempts.size, Prediction { alone: @reaches(leader, span.end), helped }))
}

fn Replay.see_split(edit self, owner: Size, helper: Size, rest: Span) {
  whole = @attempts[owner].span
  promise = @take_promise(owner)
  expect @racers(whole) == [owner] and rest == Span { start: promise.cut, end: whole.end }

  helped = max(promise.reaches_cut, @fresh_finish(promise.speeds[helper], rest))
  prediction = Prediction { alone: promise.reaches_end, helped }
  @record(owner, :split(@attempts.size, @take_offer(owner), prediction), promise.span)
  @attempts[owner].span = Span { start: whole.start, end: promise.cut }
}

// An attempt is stopped because a rival has won or overtaken it, or else because it's been silent
// for too long.
fn Replay.see_stop(edit self, id: Size) {
  @attempts[id].was_told_to_stop = true
  attempt = @attempts[id]
  if attempt.fate is :lost { return }

  expect attempt.fate is :running and @is_silent(attempt.worker)
  expect @silence(attempt.worker) >= @tuning.give_up_after
  if @racers(attempt.span).size > 1 { return @lose(id) }
  @attempts[id].fate = :abandoned
  @record(id, :retry)
}

fn Replay.latest_attempt(self, worker: Size) -> Size {
  @workers[worker].latest_attempt else panic("the worker has been given an attempt")
}

fn overlap(a: Span, b: Span) -> Bool { a.start < b.end and b.start < a.end }

// Returns the running attempts that have any of these frames, oldest first.
fn Replay.racers(self, span: Span) -> List<Size> {
  var racers = List<Size>()
  for id, attempt in @attempts {
    if attempt.fate is :running and overlap(attempt.span, span) { racers.push(id) }
  }

  racers
}

fn Replay.silence(self, worker: Size) -> Duration { @now - @workers[worker].heard_at }

fn Replay.is_silent(self, worker: Size) -> Bool { @silence(worker) > @tuning.report_every * 3 }

fn Replay.is_idle(self, worker: Size) -> Bool {
  not @is_silent(worker) and @attempts.all(attempt => attempt.worker != worker or attempt.has_ended)
}

fn Replay.is_drained(self, worker: Size) -> Bool {
  @now >= (@tuning.drains.get(worker) else forever)
}

fn Replay.is_gone(self, worker: Size) -> Bool { @now >= (@workers[worker].gone_from else forever) }

fn Replay.is_free(self, worker: Size) -> Bool { @is_idle(worker) and not @is_drained(worker) }

// Returns the workers that may start such an attempt. A drained one is the queue's last resort, and
// one that hasn't been measured only takes from the queue.
fn Replay.workers_for(self, origin: Origin) -> List<Int> {
  crew = List.filled_by(@workers.size, worker => worker)
  if origin is :planned | :retry and crew.all(worker => @is_drained(worker) or @is_gone(worker)) {
    return crew.filter(worker => @is_idle(worker))
  }

  free = crew.filter(worker => @is_free(worker))
  free.filter(worker => origin is :planned | :retry or @workers[worker].is_measured)
}

// The work of an attempt at this span, with its setup and its saves.
pub fn Replay.work(self, span: Span) -> Duration {
  var work = @tuning.setup
  for cost in @frame_costs[span.start..span.end] { work += cost }
  if @save_cost is some(cost) {
    work += cost * @save_points.count(point => span.start < point < span.end)
  }

  work
}

fn time_for(speed: F64, work: Duration) -> Duration {
  Duration.from_float_seconds(work.float_seconds() / speed) else panic("the job is small")
}

fn Replay.fresh_finish(self, speed: F64, span: Span) -> Duration {
  @now + @latency + time_for(speed, @work(span))
}

// When an attempt should have converted the frames before `end`.
fn Replay.reaches(self, id: Size, end: Size) -> Duration {
  attempt = @attempts[id]
  since = if @is_silent(attempt.worker) {
    @now + @silence(attempt.worker)
  } else {
    attempt.reported_at else (attempt.started_at + @latency)
  }

  work_left = @work(Span { start: attempt.first_frame, end }) - attempt.effort
  since + time_for(@workers[attempt.worker].speed, work_left)
}
