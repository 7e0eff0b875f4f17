// Describes a finished run. Workers are numbered from 1 here, and each film's frames from 0.
import unicode
import ./coordinator { Coordinator }
import ./job { Film, Job, Span }

pub fn describe(job: Job, run: Coordinator) -> Text {
  require run.ledger.is_complete()

  [ranges(job, run), films(job, run), totals(job, run)].join("\n")
}

fn ranges(job: Job, run: Coordinator) -> Text {
  var rows: List<List<Text>> = [["FILM", "FRAMES", "WORKER", "STARTED", "FINISHED"]]
  for output in run.ledger.outputs() {
    attempt = run.attempts[output.attempt]
    :won(at) = attempt.fate else panic("accepted output is a winner's")
    film = film_of(job, output.span)
    rows.push([
      film.name,
      frames(film, output.span),
      "{attempt.worker + 1}",
      seconds(attempt.started_at),
      seconds(at),
    ])
  }

  unicode.format_table(rows, [:left, :right, :right, :right, :right])
}

fn films(job: Job, run: Coordinator) -> Text {
  var checksums = List.filled(job.films.size, u64(0))
  for output in run.ledger.outputs() {
    edit checksum = checksums[film_index(job, output.span)]
    checksum = checksum +% output.checksum
  }

  var rows: List<List<Text>> = [["FILM", "FRAMES", "CHECKSUM"]]
  for index, film in job.films {
    rows.push([film.name, "{film.span.end - film.span.start}", checksums[index].hex(16)])
  }

  unicode.format_table(rows, [:left, :right, :left])
}

fn totals(job: Job, run: Coordinator) -> Text {
  var end = 0s
  for attempt in run.attempts {
    if attempt.fate is :won(at) { end = max(end, at) }
  }

  workers = run.tuning.workers.with_noun("worker", "workers")
  "Finished {seconds(job.work)} of work on {workers} in {seconds(end)}.\n"
}

fn film_index(job: Job, span: Span) -> Int {
  job.films.partition_point(film => film.span.end <= span.start)
}

fn film_of(job: Job, span: Span) -> read Film { job.films[film_index(job, span)] }

fn frames(film: Film, span: Span) -> Text {
  "{span.start - film.span.start}-{span.end - 1 - film.span.start}"
}

fn seconds(time: Duration) -> Text { "{time.float_seconds().to_fixed(3)}s" }
