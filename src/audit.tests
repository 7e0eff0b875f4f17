// Checks the rules in NOTES.md against the messages of a run. It works from a plain list of frames,
// and trusts nothing that the coordinator has recorded but the outputs that it accepted.
import ./conversion { convert_frames }
import ./job { Job, Shot, Span }
import ./ledger { Output }
import ./messages { News, Progress }
import ./replay { Replay }
import ./report_audit
import ./simulation { Sent }
import ./summary
import ./trouble { Trouble }
import ./tuning { Tuning }

pub data Case {
  films: List<List<Shot>>,
  tuning: Tuning,
  troubles: List<Trouble>,
  latency: Duration,
}

// An attempt, as its messages show it.
data Seen {
  span: Span,
  promised_cut: Size? = none,
  final_effort: Duration? = none,
  was_told_to_stop: Bool = false,
  has_lost: Bool = false,  // whether it had a rival when it was told
  output: Output? = none,
}

type Audit {
  setup: Duration,
  frame_costs: List<Duration> = [],
  cuts: Set<Int> = Set(),
  attempts: List<Seen> = [],
  latest_attempts: Map<Int, Int> = Map(),  // by worker
}

// Returns the report that the run prints, if it finishes.
pub fn check_run(case: Case) -> Text? {
  var job = Job.new(), audit = Audit { setup: case.tuning.setup }
  for index, shots in case.films {
    job.add_film("film{index}", shots)
    for shot in shots {
      audit.cuts.add(audit.frame_costs.size)
      audit.frame_costs.grow_by(shot.frames, shot.frame_cost)
    }
  }

  var replay = Replay.new(case.tuning, case.latency, audit.frame_costs)
  done = simulation.run(job, case.tuning, case.troubles, case.latency, (now, sent) => {
    audit.see(sent)
    replay.see(now, sent)
  })

  if has_a_survivor(case) { expect done.ledger.is_complete() }
  audit.check_outputs(done.ledger.outputs(), done.ledger.is_complete())
  expect audit.most_waste() <= case.tuning.budget
  if not done.ledger.is_complete() { return none }

  replay.finish()
  printed = summary.describe(job, [], done)
  report_audit.check(printed, job.films, replay)
  printed
}

fn has_a_survivor(case: Case) -> Bool {
  var doomed = Set<Int>()
  for trouble in case.troubles {
    if trouble.length is none and trouble.ailment is not :slow(_) { doomed.add(trouble.worker) }
  }

  doomed.size < case.tuning.workers
}

fn Audit.latest(self, worker: Int) -> edit Seen { @attempts[@latest_attempts[worker]] }

fn Audit.see(edit self, sent: Sent) {
  match sent {
    :order(letter) => match letter.order {
      :start(attempt, span) => {
        expect attempt == @attempts.size and @cuts.has(span.start)
        @latest_attempts[letter.worker] = attempt
        @attempts.push(Seen { span })
      }
      :offer(_) => {}
      :confirm => {
        edit seen = @latest(letter.worker)
        cut = seen.promised_cut.take() else panic("a split is only confirmed after a promise")
        seen.span = Span { start: seen.span.start, end: cut }
      }
      :withdraw => @latest(letter.worker).promised_cut = none
      :stop => {
        start = @latest(letter.worker).span.start
        racers = @attempts.count(seen => seen.span.start == start and not seen.was_told_to_stop)
        @latest(letter.worker).was_told_to_stop = true
        @latest(letter.worker).has_lost = racers > 1
      }
    }
    :report(report) => @see_news(report.worker, report.news)
  }
}

fn Audit.see_news(edit self, worker: Int, news: News) {
  progress = news.progress() else return
  if news is :promised(_, cut) { expect @cuts.has(cut) and progress.frame < cut }

  @check_effort(@latest(worker), progress)
  edit seen = @latest(worker)
  expect progress.frame <= (seen.promised_cut else seen.span.end)
  if news is :promised(_, cut) {
    expect seen.promised_cut is none
    seen.promised_cut = cut
  }

  if news is :finished(_, _) | :stopped(_) { seen.final_effort = progress.effort }
  if news is :finished(_, output) { seen.output = output }
}

// Waste is counted from these reports, so they mustn't understate the frames that were converted.
fn Audit.check_effort(self, seen: Seen, progress: Progress) {
  start = seen.span.start
  expect progress.frame == start or progress.effort >= @work(start, progress.frame)
  expect progress.effort
    <= @work(start, min(progress.frame + 1, seen.promised_cut else seen.span.end))
}

fn Audit.work(self, start: Size, end: Size) -> Duration {
  var work = @setup
  for cost in @frame_costs[start..end] { work += cost }
  work
}

fn Audit.check_outputs(self, outputs: [Output], is_complete: Bool) {
  var uses = List.filled(@frame_costs.size, 0)
  for output in outputs {
    seen = @attempts[output.attempt]
    expect seen.output == output and seen.span == output.span and not seen.was_told_to_stop
    expect output.checksum == convert_frames(output.span.start, output.span.end)
    for frame in output.span.start..output.span.end { uses[frame] += 1 }
  }

  expect uses.all(count => count <= 1) and uses.all(count => count == 1) == is_complete
}

// A loser that never reported its end may have done all of its range.
fn Audit.most_waste(self) -> Duration {
  var waste = 0s
  for seen in @attempts {
    if not seen.has_lost { continue }
    waste += seen.final_effort else @work(seen.span.start, seen.span.end)
  }

  waste
}
