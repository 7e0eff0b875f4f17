// Checks a printed report against the one that the run's messages call for.
import ./conversion { convert_frames }
import ./job { Film, Span }
import ./policy { Prediction }
import ./replay { Event, Heard, Replay }

pub fn check(printed: Str, films: [Film], run: Replay) {
  expect rows(printed, "FILM FRAMES WORKER") == range_rows(films, run)
  expect rows(printed, "WORKER DRAINED FREE") == drain_rows(run)
  expect rows(printed, "FILM FRAMES CHECKSUM") == films.map(film_row)
  expect printed.ends_with("\n\n{finish_line(run)}\n{waste_line(run)}\n{saves_line(run)}")

  // The messages don't say in what order the decisions of one moment were made.
  decisions = rows(printed, "AT WORKER FILM")
  moves = decisions.filter(row => not row.contains("left alone"))
  expect moves.sorted() == run.events.map(event => event_row(films, run, event)).sorted()
  expect decisions.map(row => milliseconds(row, 0)).is_sorted()
  expect decisions.all(row => not row.contains("left alone") or milliseconds(row, 4) == 0)
  check_backups_add_up(printed, decisions)
}

// This uses nothing but the report. Each printed time may be half a millisecond out.
fn check_backups_add_up(printed: Str, decisions: [Text]) {
  total = printed.lines().first_where(line => line.starts_with("Backups wasted"))
    else panic("a report has its totals")
  waste = milliseconds(total.replace("at most ", ""), 2)
  backups = decisions.filter(row => row.contains("backup on worker"))
  expect (backups.sum(row => milliseconds(row, 4)) - waste).abs() * 2 <= backups.size + 1
  expect total.contains("at most") == backups.any(row => row.contains("<="))
}

// Returns the rows of the table whose heading starts with these words, with single spaces.
fn rows(printed: Str, heading: Str) -> List<Text> {
  for section in printed.split_text("\n\n") {
    lines = section.lines().map(line => line.words().list().join(" "))
    if lines[0].starts_with(heading) { return lines[1..] }
  }

  []
}

fn milliseconds(row: Str, column: Size) -> Int {
  time = row.words().list()[column]
  time.trim_prefix("<=").trim_suffix("s").replace(".", "").to_int() else panic("not a time: {time}")
}

fn range_rows(films: [Film], run: Replay) -> List<Text> {
  var expected = List<Text>()
  for attempt in run.attempts.sorted_by(each => each.first_frame) {
    span = attempt.accepted_span() else continue
    ending = if attempt.fate is :won(at) {
      "{seconds(at)} {attempt.origin.name}"
    } else {
      "{seconds(attempt.saved_at)} saved"
    }

    expected.push(
      "{range(films, span)} {attempt.worker + 1} {seconds(attempt.started_at)} {ending}"
    )
  }

  expected
}

fn drain_rows(run: Replay) -> List<Text> {
  run.tuning.drains.keys().sorted().map(worker => {
    drained_at = run.tuning.drains[worker]
    attempts = run.attempts.filter(attempt => attempt.worker == worker)
    var free_at = drained_at
    for attempt in attempts { free_at = max(free_at, attempt.heard_at) }
    free = if attempts.all(attempt => attempt.has_ended) { seconds(free_at) } else { "unknown" }
    "{worker + 1} {seconds(drained_at)} {free}"
  })
}

fn film_row(film: Film) -> Text {
  checksum = convert_frames(film.span.start, film.span.end)
  "{film.name} {film.span.end - film.span.start} {checksum.hex(16)}"
}

fn event_row(films: [Film], run: Replay, event: Event) -> Text {
  laggard = run.attempts[event.laggard]
  first = film_with(films, event.span).span.start
  cost_and_decision = match event.move {
    :split(id, offered, prediction) => {
      helper = run.attempts[id]
      cut = helper.first_frame
      moved = if cut == offered { "" } else { " (moved from {offered - first})" }
      what = "split at {cut - first}{moved} with worker {helper.worker + 1}"
      "{seconds(run.tuning.setup)} {what}, {predicted(prediction)}"
    }
    :refusal(cut) => "0.000s split at {cut - first} refused: no cut is left"
    :withdrawal(cut) => "0.000s split at {cut - first} withdrawn"
    :backup(id, prediction) => {
      backup = run.attempts[id]
      loser = run.attempts[backup.charged_loser else panic("every backup makes one more loser")]
      what = "backup on worker {backup.worker + 1}, {predicted(prediction)}"
      "{cost(run, loser)} {what}: it {ending(backup)}"
    }
    :retry => "{cost(run, laggard)} retry: silent for too long"
  }

  "{seconds(event.at)} {laggard.worker + 1} {range(films, event.span)} {cost_and_decision}"
}

fn ending(backup: Heard) -> Str {
  match backup.fate {
    :won(_) => "won"
    :lost => "lost"
    :abandoned => "was abandoned"
    :running => panic("no attempt is running once the job is complete")
  }
}

fn predicted(prediction: Prediction) -> Text {
  "to finish at {seconds(prediction.helped)} and not {seconds(prediction.alone)}"
}

fn most_spent(run: Replay, attempt: Heard) -> Duration {
  if attempt.has_ended { run.unsaved_effort(attempt) } else { run.work(attempt.span) }
}

fn cost(run: Replay, attempt: Heard) -> Text {
  "{if attempt.has_ended { "" } else { "<=" }}{seconds(most_spent(run, attempt))}"
}

fn finish_line(run: Replay) -> Text {
  var work = 0s, end = 0s
  for frame_cost in run.frame_costs { work += frame_cost }
  for attempt in run.attempts {
    if attempt.fate is :won(at) { end = max(end, at) }
  }

  workers = run.workers.size.with_noun("worker", "workers")
  tail = max(end - (run.tail_start else end), 0s)
  "Finished {seconds(work)} of work on {workers} in {seconds(end)}, with a tail of {seconds(tail)}."
}

fn waste_line(run: Replay) -> Text {
  losers = run.attempts.filter(attempt => attempt.fate is :lost)
  var waste = 0s
  for loser in losers { waste += most_spent(run, loser) }
  bound = if losers.all(loser => loser.has_ended) { "" } else { "at most " }
  "Backups wasted {bound}{seconds(waste)} of a budget of {seconds(run.tuning.budget)}."
}

fn saves_line(run: Replay) -> Text {
  save_cost = run.save_cost else return ""
  var kept = 0s
  for attempt in run.attempts {
    if attempt.fate is :won(_) { continue }
    for frame_cost in run.frame_costs[attempt.first_frame..attempt.span.start] {
      kept += frame_cost
    }
  }

  spent = save_cost * run.attempts.sum(attempt => attempt.accepted_saves)
  "Saves cost {seconds(spent)}, and kept {seconds(kept)} of work.\n"
}

fn film_with(films: [Film], span: Span) -> read Film {
  films.first_where(film => film.span.start <= span.start and span.end <= film.span.end)
    else panic("no range crosses from one film into the next")
}

fn range(films: [Film], span: Span) -> Text {
  film = film_with(films, span)
  "{film.name} {span.start - film.span.start}-{span.end - film.span.start - 1}"
}

fn seconds(time: Duration) -> Text { "{time.float_seconds().to_fixed(3)}s" }
