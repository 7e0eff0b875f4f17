// A worker, which is given the time and its orders, and gives back reports. The same code runs on a
// thread and in a simulation.
import ./conversion { Conversion }
import ./job { Job, work_grows }
import ./messages { News, Order, Report, Timing }
import ./trouble { Health }
import ./tuning { Tuning }

pub type Worker {
  pub readonly id: Size,
  tuning: Tuning,
  health: Health,
  clock: Duration = 0s,  // the time up to which it has worked
  last_report: Duration? = none,
  next_report: Duration = 0s,
  inbox: Deque<Order> = Deque(),
  conversion: Conversion? = none,
}

pub fn Worker.new(id: Size, tuning: Tuning, health: Health) -> Worker {
  Worker { id, tuning, health }
}

pub fn Worker.deliver(edit self, order: Order) { @inbox.push_back(order) }

// Does the work that's due by `now`, obeys the orders that have come, and adds its reports.
pub fn Worker.step(edit self, job: Job, now: Duration, edit reports: List<Report>) {
  require now >= @clock

  // It never reports more work than its range takes, or than it takes to reach a promised cut.
  claim before Conversion.progress(conversion) { conversion.is_within_limit(job) }
  claim every report in reports[old reports.size..] { has_real_progress(report.news) }

  // Neither time nor a confirmation lets it past a cut that it has promised.
  spec keeps_limit = (old @inbox).items().all(order => order is :confirm | :stop)
  claim if keeps_limit { @has_limit_of(old self) }

  // Any promise that it sends is for an allowed cut beyond its progress.
  claim every report in reports[old reports.size..] { is_fair(job, report.news) }

  if edit @conversion is some(conversion) {
    conversion.advance(job, @health.work_between(@clock, now))
  }

  @clock = now
  if @health.is_silent(now) { return }

  while @next_save() is some(news) { reports.push(@report(news)) }
  if @finish() is some(news) { reports.push(@report(news)) }
  while @inbox.pop_front() is some(order) {
    invariant @is_within_limit(job)
    invariant if keeps_limit {
      @has_limit_of(old self) and @inbox.items().all(each => each is :confirm | :stop)
    }

    if @obey(job, order) is some(news) { reports.push(@report(news)) }
  }

  if now >= @next_report {
    reports.push(@report(@status()))
    @next_report = now.round_down(@tuning.report_every) + @tuning.report_every
  }
}

// Whether any progress in the news is what a conversion gave during this step.
spec fn has_real_progress(news: News) -> Bool {
  if news.progress() is some(progress) {
    any Conversion.progress(_) returned real { real == progress }
  }
}

spec fn is_fair(job: Job, news: News) -> Bool {
  if news is :promised(progress, cut) { job.cuts.has(cut) and progress.frame < cut }
}

spec fn Worker.is_within_limit(self, job: Job) -> Bool {
  if @conversion is some(conversion) { conversion.is_within_limit(job) }
}

spec fn Worker.has_limit_of(self, was: Worker) -> Bool {
  if @conversion is some(conversion) { was.conversion?.limit == conversion.limit }
}

// Returns when the next step is due, unless an order comes first, or none if the worker will never
// be heard from again.
pub fn Worker.next_step(self, job: Job) -> Duration? {
  if @health.is_silent(@clock) { return @health.silence_end(@clock) }

  next = min(@next_report, @health.next_change(@clock) else @next_report)
  conversion = @conversion else return next
  work = conversion.work_until_output(job) else return next
  min(next, @clock + @health.time_for(work, @clock))
}

fn Worker.next_save(edit self) -> News? {
  edit conversion = @conversion else return none
  save = try conversion.take_save()
  :saved(conversion.progress(), save)
}

fn Worker.finish(edit self) -> News? {
  conversion = try @conversion
  news = News.finished(conversion.progress(), try conversion.output())
  @conversion = none
  news
}

// An order about an attempt that has already finished needs no answer.
fn Worker.obey(edit self, job: Job, order: Order) -> News? {
  // A promise becomes the attempt's limit, and stays so until it's withdrawn or another is asked
  // for.
  claim if result is some(:promised(progress, cut)) {
    @conversion is some(conversion)
      and conversion.limit == cut
      and conversion.frame == progress.frame
  }

  claim if order is :confirm | :stop { @has_limit_of(old self) }
  claim identical(@inbox, old @inbox)

  claim if result is some(news) { is_fair(job, news) }
  claim if (old self).is_within_limit(job) { @is_within_limit(job) }

  if order is :start(attempt, span) { @conversion = Conversion.new(attempt, span, @tuning.setup) }

  edit conversion = @conversion else return none
  proof work_grows(job, conversion.span.start, conversion.frame + 1)
  proof work_grows(job, conversion.limit, conversion.span.end)
  proof work_grows(job, conversion.span.start, conversion.limit)
  progress = conversion.progress()
  match order {
    :start(_, _) => return :working(progress)
    :offer(offered) => {
      cut = conversion.promise(job, offered) else return :refused(progress)
      return :promised(progress, cut)
    }
    :confirm => conversion.confirm()
    :withdraw => conversion.withdraw()
    :stop => {
      @conversion = none
      return :stopped(progress)
    }
  }

  none
}

fn Worker.status(self) -> News {
  if @conversion is some(conversion) { :working(conversion.progress()) } else { :idle(@timing()) }
}

fn Worker.timing(self) -> Timing {
  since = @last_report else return Timing {}
  Timing { work: @health.work_between(since, @clock), elapsed: @clock - since }
}

fn Worker.report(edit self, news: News) -> Report {
  @last_report = @clock
  Report { worker: @id, sent_at: @clock, news }
}
