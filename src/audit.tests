// Checks the rules in NOTES.md against the messages of a run. It works from a plain list of frames,
// and trusts nothing that the coordinator has recorded but the outputs that it accepted.
import ./conversion { convert_frames }
import ./job { Job, Shot, Span }
import ./ledger { Output }
import ./messages { News, Progress }
import ./replay { Contact, Replay }
import ./report_audit
import ./save_points { SaveSettings }
import ./simulation { Sent }
import ./summary
import ./trouble { Trouble }
import ./tuning { Tuning }

pub data Case {
  films: List<List<Shot>>,
  tuning: Tuning,
  troubles: List<Trouble>,
  latency: Duration,
  save_settings: SaveSettings? = none,
}

pub fn Case.job(self) -> Job {
  var job = Job.new(@save_settings)
  for index, shots in @films { job.add_film("film{index}", shots) }
  job
}

// An attempt, as its messages show it.
data Seen {
  span: Span,
  promised_cut: Size? = none,
  final_effort: Duration? = none,
  was_told_to_stop: Bool = false,
  has_lost: Bool = false,      // whether it had a rival when it was told
  outputs: List<Output> = [],  // the saves and the final output that it sent before it was told
  sent_up_to: Size,            // the first frame that it hasn't sent, whether it was told or not
}

type Audit {
  setup: Duration,
  save_cost: Duration,
  frame_costs: List<Duration> = [],
  save_points: List<Size> = [],
  cuts: Set<Int> = Set(),
  attempts: List<Seen> = [],
  latest_attempts: Map<Int, Int> = Map(),  // by worker
}

// Returns the report that the run prints, if it finishes.
pub fn check_run(case: Case) -> Text? {
  job = case.job()
  var audit = Audit { setup: case.tuning.setup, save_cost: case.save_settings?.cost else 0s }
  for shots in case.films { audit.add_film(shots, case.save_settings) }

  var replay = Replay {
    tuning: case.tuning,
    latency: case.latency,
    frame_costs: audit.frame_costs,
    save_points: audit.save_points,
    save_cost: case.save_settings?.cost,
    workers: List.filled_by(case.tuning.workers, worker => Contact {
      gone_from: gone_from(case.troubles, worker),
    }),
  }

  done = simulation.run(job, case.tuning, case.troubles, case.latency, (now, sent) => {
    audit.see(sent)
    replay.see(now, sent)
  })

  if has_a_survivor(case) { expect done.ledger.is_complete() }
  audit.check_outputs(done.ledger.outputs(), done.ledger.is_complete())
  expect audit.most_waste(done.ledger.outputs()) <= case.tuning.budget
  if not done.ledger.is_complete() { return none }

  replay.finish()
  printed = summary.describe(job, [], done)
  report_audit.check(printed, job.films, replay)
  printed
}

fn has_a_survivor(case: Case) -> Bool {
  var doomed = Set<Int>()
  for trouble in case.troubles {
    if trouble.length is none and trouble.ailment is not :slow(_) { doomed.add(trouble.worker) }
  }

  doomed.size < case.tuning.workers
}

// Returns the start of the worker's endless silence, if it has one. That may be several troubles.
fn gone_from(troubles: [Trouble], worker: Size) -> Duration? {
  var from = forever
  for trouble in reverse troubles
      .filter(each => each.worker == worker)
      .sorted_by(each => each.start) {
    if trouble.start == from { continue }
    if trouble.ailment is :slow(_) { break }
    if trouble.length is some(length) and trouble.start + length < from { break }
    from = trouble.start
  }

  if from == forever { none } else { from }
}

fn Audit.add_film(edit self, shots: [Shot], save_settings: SaveSettings?) {
  var unsaved = 0s
  for shot in shots {
    if save_settings is some(rule) and unsaved >= rule.interval {
      @save_points.push(@frame_costs.size)
      unsaved = 0s
    }

    @cuts.add(@frame_costs.size)
    @frame_costs.grow_by(shot.frames, shot.frame_cost)
    unsaved += shot.frame_cost * shot.frames
  }
}

fn Audit.latest(self, worker: Int) -> edit Seen { @attempts[@latest_attempts[worker]] }

fn Audit.see(edit self, sent: Sent) {
  match sent {
    :order(letter) => match letter.order {
      :start(attempt, span) => {
        expect attempt == @attempts.size and @cuts.has(span.start)
        @latest_attempts[letter.worker] = attempt
        @attempts.push(Seen { span, sent_up_to: span.start })
      }
      :offer(_) => {}
      :confirm => {
        edit seen = @latest(letter.worker)
        cut = seen.promised_cut.take() else panic("a split is only confirmed after a promise")
        seen.span = Span { start: seen.span.start, end: cut }
      }
      :withdraw => @latest(letter.worker).promised_cut = none
      :stop => {
        end = @latest(letter.worker).span.end
        racers = @attempts.count(seen => seen.span.end == end and not seen.was_told_to_stop)
        @latest(letter.worker).was_told_to_stop = true
        @latest(letter.worker).has_lost = racers > 1
      }
    }
    :report(report) => @see_news(report.worker, report.news)
  }
}

fn Audit.see_news(edit self, worker: Int, news: News) {
  progress = news.progress() else return
  if news is :promised(_, cut) { expect @cuts.has(cut) and progress.frame < cut }

  @check_effort(@latest(worker), progress)
  @check_saving(@latest(worker), news, progress)
  edit seen = @latest(worker)
  expect progress.frame <= (seen.promised_cut else seen.span.end)
  if news is :promised(_, cut) {
    expect seen.promised_cut is none
    seen.promised_cut = cut
  }

  if news is :finished(_, _) | :stopped(_) { seen.final_effort = progress.effort }
  if news is :saved(_, output) | :finished(_, output) {
    seen.sent_up_to = output.span.end
    if not seen.was_told_to_stop { seen.outputs.push(output) }
  }
}

// A worker saves at each point inside its range, in order, and sends each save before it reports
// any later frame in another way. It doesn't save at a cut while it has promised that cut.
fn Audit.check_saving(self, seen: Seen, news: News, progress: Progress) {
  limit = seen.promised_cut else seen.span.end
  next_point = @save_points.first_where(point => seen.sent_up_to < point < limit)
  if news is :saved(_, output) | :finished(_, output) {
    expect output.span == Span { start: seen.sent_up_to, end: next_point else seen.span.end }
    expect (news is :saved(_, _)) == (next_point is not none)
  }

  point = next_point else return
  if news is :saved(_, _) {
    expect progress.effort >= @work(seen.span.start, point) + @save_cost
  } else {
    expect progress.frame <= point
  }
}

// Waste is counted from these reports, so they mustn't understate the frames that were converted.
fn Audit.check_effort(self, seen: Seen, progress: Progress) {
  start = seen.span.start
  expect progress.frame == start or progress.effort >= @work(start, progress.frame)
  expect progress.effort
    <= @work(start, min(progress.frame + 1, seen.promised_cut else seen.span.end))
}

fn Audit.work(self, start: Size, end: Size) -> Duration {
  var work = @setup + @save_cost * @save_points.count(point => start < point < end)
  for cost in @frame_costs[start..end] { work += cost }
  work
}

fn Audit.check_outputs(self, outputs: [Output], is_complete: Bool) {
  var uses = List.filled(@frame_costs.size, 0)
  for output in outputs {
    seen = @attempts[output.attempt]
    expect seen.outputs.has(output) and output.span.end <= seen.span.end
    expect output.span.end < seen.span.end or not seen.was_told_to_stop
    expect output.checksum == convert_frames(output.span.start, output.span.end)
    for frame in output.span.start..output.span.end { uses[frame] += 1 }
  }

  expect uses.all(count => count <= 1) and uses.all(count => count == 1) == is_complete
}

// A loser that never reported its end may have done all of its range.
fn Audit.most_waste(self, outputs: [Output]) -> Duration {
  var waste = 0s
  for id, seen in @attempts {
    if not seen.has_lost { continue }
    waste += seen.final_effort else @work(seen.span.start, seen.span.end)
    if outputs.last_where(output => output.attempt == id) is some(save) {
      waste -= @work(seen.span.start, save.span.end) + @save_cost
    }
  }

  waste
}
