// Describes a finished run. Workers are numbered from 1 here, and each film's frames from 0.
import unicode
import ./coordinator { Coordinator }
import ./history { Attempt, Decision }
import ./job { Film, Job, Span }
import ./policy { Prediction }
import ./trouble { Trouble, real_lengths }

pub fn describe(job: Job, troubles: [Trouble], run: Coordinator) -> Text {
  require run.ledger.is_complete()

  var sections = List<Text>()
  if not troubles.is_empty() { sections.push(trouble_table(troubles)) }
  sections.push(range_table(job, run))
  if not run.decisions.is_empty() { sections.push(decision_table(job, run)) }
  if not run.tuning.drains.is_empty() { sections.push(drain_table(run)) }
  sections.push(film_table(job, run))
  sections.push(
    totals(job, run) + if job.save_settings is none { "" } else { save_totals(job, run) }
  )
  sections.join("\n")
}

fn trouble_table(troubles: [Trouble]) -> Text {
  var rows: List<List<Text>> = [["AT", "WORKER", "FOR", "TROUBLE"]]
  in_order = troubles.sorted_by(each => each.start)
  lengths = real_lengths(in_order)
  for index, trouble in in_order {
    length = if lengths[index] is some(time) { seconds(time) } else { "good" }
    what = match trouble.ailment {
      :slow(slowdown) => "slows down {slowdown} times"
      :frozen => "freezes"
      :mute => "goes mute, but works on"
    }

    rows.push([seconds(trouble.start), "{trouble.worker + 1}", length, what])
  }

  unicode.format_table(rows, [:right, :right, :right, :left])
}

fn range_table(job: Job, run: Coordinator) -> Text {
  var rows: List<List<Text>> = [["FILM", "FRAMES", "WORKER", "STARTED", "FINISHED", "AS"]]
  for outputs in run.ledger.outputs().chunks_by(output => output.attempt) {
    attempt = run.attempts[outputs[0].attempt]
    span = Span { start: outputs[0].span.start, end: outputs[outputs.size - 1].span.end }
    (finished_at, label) = if attempt.fate is :won(at) {
      (at, attempt.origin.name)
    } else {
      (attempt.saved_at else panic("accepted output is a winner's or a save"), "saved")
    }

    film = film_of(job, span)
    rows.push([
      film.name,
      frames(film, span),
      "{attempt.worker + 1}",
      seconds(attempt.started_at),
      seconds(finished_at),
      label,
    ])
  }

  unicode.format_table(rows, [:left, :right, :right, :right, :right, :left])
}

fn decision_table(job: Job, run: Coordinator) -> Text {
  var paid_for = Map<Size, Attempt>()  // the loser that each backup's stake paid for
  for attempt in run.attempts {
    if attempt.stake is some(backup) { paid_for[backup] = attempt }
  }

  var rows: List<List<Text>> = [["AT", "WORKER", "FILM", "FRAMES", "COST", "DECISION"]]
  for decision in run.decisions {
    film = film_of(job, decision.span)
    (cost, what) = explain(job, run, paid_for, decision)
    worker = run.attempts[decision.laggard].worker
    rows.push([
      seconds(decision.at),
      "{worker + 1}",
      film.name,
      frames(film, decision.span),
      cost,
      what,
    ])
  }

  unicode.format_table(rows, [:right, :right, :left, :right, :right, :left])
}

// Returns what a decision cost, and what it was.
fn explain(
  job: Job,
  run: Coordinator,
  paid_for: Map<Size, Attempt>,
  decision: Decision,
) -> (Text, Text) {
  film_start = film_of(job, decision.span).span.start
  match decision.action {
    :split(helper_attempt, offered, prediction) => {
      helper = run.attempts[helper_attempt]
      cut = helper.first_frame
      moved = if cut == offered { "" } else { " (moved from {offered - film_start})" }
      what = "split at {cut - film_start}{moved} with worker {helper.worker + 1}"
      (seconds(run.tuning.setup), "{what}, {predicted(prediction)}")
    }
    :split_refused(cut) => (seconds(0s), "split at {cut - film_start} refused: no cut is left")
    :split_withdrawn(cut) => (seconds(0s), "split at {cut - film_start} withdrawn")
    :backup(id, prediction) => {
      backup = run.attempts[id]
      what = "backup on worker {backup.worker + 1}, {predicted(prediction)}"
      ending = match backup.fate {
        :won(_) => "it won"
        :lost => "it lost"
        :running | :abandoned => "it was abandoned"
      }

      (spent_by(job, run, paid_for[id]), "{what}: {ending}")
    }
    :left_alone(no_split, no_backup) =>
      (seconds(0s), "left alone: {no_split.text}, and {no_backup.text}")
    :retry => (spent_by(job, run, run.attempts[decision.laggard]), "retry: silent for too long")
  }
}

fn predicted(prediction: Prediction) -> Text {
  "to finish at {seconds(prediction.helped)} and not {seconds(prediction.alone)}"
}

// A worker that never answered may have done all of its range.
fn spent_by(job: Job, run: Coordinator, attempt: Attempt) -> Text {
  if attempt.is_settled {
    return seconds(attempt.unsaved_effort(job, run.tuning.setup))
  }

  "<={seconds(attempt.price)}"
}

fn drain_table(run: Coordinator) -> Text {
  var rows: List<List<Text>> = [["WORKER", "DRAINED", "FREE"]]
  for worker in 0..run.tuning.workers {
    drained_at = run.tuning.drains.get(worker) else continue
    free = if run.switch_off_time(worker) is some(time) { seconds(time) } else { "unknown" }
    rows.push(["{worker + 1}", seconds(drained_at), free])
  }

  unicode.format_table(rows, [:right, :right, :right])
}

fn film_table(job: Job, run: Coordinator) -> Text {
  var checksums = List.filled(job.films.size, u64(0))
  for output in run.ledger.outputs() {
    edit checksum = checksums[film_index(job, output.span)]
    checksum = checksum +% output.checksum
  }

  var rows: List<List<Text>> = [["FILM", "FRAMES", "CHECKSUM"]]
  for index, film in job.films {
    rows.push([film.name, "{film.span.end - film.span.start}", checksums[index].hex(16)])
  }

  unicode.format_table(rows, [:left, :right, :left])
}

fn totals(job: Job, run: Coordinator) -> Text {
  var end = 0s
  for attempt in run.attempts {
    if attempt.fate is :won(at) { end = max(end, at) }
  }

  workers = run.tuning.workers.with_noun("worker", "workers")
  tail = end - min(end, run.tail_start else end)
  is_exact = run.attempts.all(attempt => attempt.is_settled or attempt.fate is not :lost)
  waste = "{if is_exact { "" } else { "at most " }}{seconds(run.budget.committed)}"
  """
    Finished {seconds(job.work)} of work on {workers} in {seconds(end)}, with a tail of {seconds(tail)}.
    Backups wasted {waste} of a budget of {seconds(run.budget.limit)}.

    """
}

// A winner's saves kept nothing, since its frames would have been accepted anyway.
fn save_totals(job: Job, run: Coordinator) -> Text {
  var kept = 0s
  for save in run.ledger.saves {
    if run.attempts[save.attempt].fate is not :won(_) { kept += job.work_in(save.span) }
  }

  cost = job.saves.cost * run.ledger.saves.size
  "Saves cost {seconds(cost)}, and kept {seconds(kept)} of work.\n"
}

fn film_index(job: Job, span: Span) -> Int {
  job.films.partition_point(film => film.span.end <= span.start)
}

fn film_of(job: Job, span: Span) -> read Film { job.films[film_index(job, span)] }

fn frames(film: Film, span: Span) -> Text {
  "{span.start - film.span.start}-{span.end - 1 - film.span.start}"
}

fn seconds(time: Duration) -> Text { "{time.float_seconds().to_fixed(3)}s" }
