// Works out from a run's messages what the coordinator knew at each moment, and checks each start
// against that. It shares no code with the coordinator or the forecasts.
import ./history { Fate, Origin }
import ./job { Span }
import ./messages { Letter, Progress, Report }
import ./simulation { Sent }
import ./tuning { Tuning }

// An attempt, as far as the coordinator has heard.
pub data Heard {
  worker: Size,
  span: Span,
  origin: Origin,
  started_at: Duration,
  effort: Duration = 0s,
  reported_at: Duration? = none,
  has_ended: Bool = false,  // whether `effort` is final
  promised_cut: Size? = none,
  fate: Fate = :running,
}

pub data Contact { latest_attempt: Size? = none, speed: F64 = 1.0, heard_at: Duration = 0s }

pub data Replay {
  tuning: Tuning,
  latency: Duration,
  frame_costs: List<Duration>,
  workers: List<Contact>,
  attempts: List<Heard> = [],
  on_the_way: Deque<Report> = Deque(),
  confirmed_rest: Span? = none,  // the frames that a split has just freed
  now: Duration = 0s,
}

pub fn Replay.new(tuning: Tuning, latency: Duration, frame_costs: [Duration]) -> Replay {
  Replay { tuning, latency, frame_costs, workers: List.filled(tuning.workers, Contact {}) }
}

pub fn Replay.see(edit self, now: Duration, sent: Sent) {
  match sent {
    :report(report) => @on_the_way.push_back(report)
    :order(letter) => {
      while @next_arrival() is some(arrival) and arrival <= now { @hear_next_reports() }
      @see_order(letter)
    }
  }
}

fn Replay.next_arrival(self) -> Duration? { (try @on_the_way.first()).sent_at + @latency }

fn Replay.hear_next_reports(edit self) {
  @now = @next_arrival() else panic("a report is on its way")
  while @next_arrival() == @now and @on_the_way.pop_front() is some(report) { @hear(report) }
}

fn Replay.hear(edit self, report: Report) {
  @workers[report.worker].heard_at = @now
  progress = report.news.progress() else return
  id = @latest_attempt(report.worker)
  @measure(id, report.sent_at, progress)
  if report.news is :promised(_, cut) { @attempts[id].promised_cut = cut }
  if report.news is :finished(_, _) | :stopped(_) { @attempts[id].has_ended = true }
  if report.news is :finished(_, _) and @attempts[id].fate is :running {
    for rival in @racers(@attempts[id].span) {
      if rival != id { @attempts[rival].fate = :lost }
    }

    @attempts[id].fate = :won(@now)
  }
}

// A speed is the work in the latest period over its length, as if one report period at the speed
// that was known had come just before. A period that was a silence isn't counted.
fn Replay.measure(edit self, id: Size, sent_at: Duration, progress: Progress) {
  edit attempt = @attempts[id]
  edit speed = @workers[attempt.worker].speed
  period = @tuning.report_every
  if attempt.reported_at is some(before) and sent_at - before <= period * 3 {
    work = speed * period.float_seconds() + (progress.effort - attempt.effort).float_seconds()
    speed = max(work / (period + sent_at - before).float_seconds(), 0.001)
  }

  attempt.reported_at = sent_at
  attempt.effort = progress.effort
}

fn Replay.see_order(edit self, letter: Letter) {
  match letter.order {
    :start(_, span) => @see_start(letter.worker, span)
    :offer(_) => {}
    :confirm => @see_confirm(@latest_attempt(letter.worker))
    :withdraw => @attempts[@latest_attempt(letter.worker)].promised_cut = none
    :stop => @see_stop(@latest_attempt(letter.worker))
  }
}

// A start counts as a backup if any of its frames is being converted, whatever step sent it.
fn Replay.see_start(edit self, worker: Size, span: Span) {
  earlier = @attempts.filter(attempt => overlap(attempt.span, span))
  expect @is_idle(worker) and earlier.all(attempt => attempt.fate is not :won(_))

  origin: Origin = if not @racers(span).is_empty() {
    @see_backup(worker, span)
    :backup
  } else if @confirmed_rest.take() is some(rest) {
    expect span == rest
    :split
  } else if earlier.is_empty() {
    :planned
  } else {
    :retry
  }

  @workers[worker].latest_attempt = @attempts.size
  @attempts.push(Heard { worker, span, origin, started_at: @now })
}

fn Replay.see_backup(self, helper: Size, span: Span) {
  least_gain = max(@tuning.setup, @tuning.report_every)
  for rival in @racers(span) {
    expect @attempts[rival].span == span
    expect @fresh_finish(helper, span) + least_gain < @reaches(rival, span.end)
  }
}

fn Replay.see_confirm(edit self, id: Size) {
  span = @attempts[id].span
  expect @racers(span) == [id]

  cut = @attempts[id].promised_cut.take() else panic("a split is only confirmed after a promise")
  @attempts[id].span = Span { start: span.start, end: cut }
  @confirmed_rest = Span { start: cut, end: span.end }
}

// An attempt is stopped because a rival has won, or else because it's been silent for too long.
fn Replay.see_stop(edit self, id: Size) {
  attempt = @attempts[id]
  if attempt.fate is :lost { return }

  expect attempt.fate is :running and @is_silent(attempt.worker)
  expect @silence(attempt.worker) >= @tuning.give_up_after
  @attempts[id].fate = if @racers(attempt.span).size > 1 { :lost } else { :abandoned }
}

fn Replay.latest_attempt(self, worker: Size) -> Size {
  @workers[worker].latest_attempt else panic("the worker has been given an attempt")
}

fn overlap(a: Span, b: Span) -> Bool { a.start < b.end and b.start < a.end }

// Returns the running attempts that have any of these frames, oldest first.
fn Replay.racers(self, span: Span) -> List<Size> {
  var racers = List<Size>()
  for id, attempt in @attempts {
    if attempt.fate is :running and overlap(attempt.span, span) { racers.push(id) }
  }

  racers
}

fn Replay.silence(self, worker: Size) -> Duration { @now - @workers[worker].heard_at }

fn Replay.is_silent(self, worker: Size) -> Bool { @silence(worker) > @tuning.report_every * 3 }

fn Replay.is_idle(self, worker: Size) -> Bool {
  not @is_silent(worker) and @attempts.all(attempt => attempt.worker != worker or attempt.has_ended)
}

// The work of an attempt at this span, with its setup.
pub fn Replay.work(self, span: Span) -> Duration {
  var work = @tuning.setup
  for cost in @frame_costs[span.start..span.end] { work += cost }
  work
}

fn Replay.time_for(self, worker: Size, work: Duration) -> Duration {
  Duration.from_float_seconds(work.float_seconds() / @workers[worker].speed)
    else panic("the job is small")
}

fn Replay.fresh_finish(self, worker: Size, span: Span) -> Duration {
  @now + @time_for(worker, @work(span))
}

// When an attempt should have converted the frames before `end`.
fn Replay.reaches(self, id: Size, end: Size) -> Duration {
  attempt = @attempts[id]
  since = if @is_silent(attempt.worker) {
    @now + @silence(attempt.worker)
  } else {
    attempt.reported_at else attempt.started_at
  }

  since + @time_for(attempt.worker, @work(Span { start: attempt.span.start, end }) - attempt.effort)
}
