// Reads a job file. README.md describes the format.
import time
import ./exact_time
import ./job { Job, Shot, ten_years }
import ./save_points { SaveSettings }
import ./trouble { Ailment, Slowdown, Trouble }

pub table Problem   | message: LogLine {
  unknown_line      | "expected a line that begins with film, shots, slow, freeze, mute or drain"
  bad_film          | "expected film NAME"
  repeated_film     | "there's already a film with this name"
  empty_film        | "this film has no shots"
  no_films          | "there are no films"
  bad_shots         | "expected shots COST FRAMES..., all above zero, as in: shots 2ms 48 120"
  fractional_cost   | "a frame's cost below 1ms has to be a whole number of microseconds"
  shots_before_film | "shots have to come after a film line"
  too_much_work     | "this film takes the job past ten years of work"
  bad_slowdown      | "expected slow WORKER by 2..1000 at TIME [for TIME]"
  bad_silence       | "expected freeze or mute, and then WORKER at TIME [for TIME]"
  bad_drain         | "expected drain WORKER at TIME"
  repeated_drain    | "there's already a drain for this worker"
  no_such_worker    | "workers are numbered from 1 up to --workers"
}

pub data InvalidLine { line_number: Int, problem: Problem }

pub data JobFile { job: Job, troubles: List<Trouble>, drains: Map<Size, Duration> }

data FilmDraft { line_number: Int, shots: List<Shot> = [] }

type Draft {
  workers: Size,
  films: Map<Text, FilmDraft> = Map(),
  current_film: Text? = none,
  troubles: List<Trouble> = [],
  drains: Map<Size, Duration> = Map(),
}

pub fn parse(text: Str, workers: Size, save_settings: SaveSettings? = none) -> JobFile {
  var draft = Draft { workers }
  for index, line in text.lines() {
    line_number = index + 1
    (content, _) = line.cut('#')
    draft.add_line(content.words().list(), line_number) catch problem {
      fail InvalidLine { line_number, problem }
    }
  }

  JobFile { job: draft.job(save_settings), troubles: draft.troubles, drains: draft.drains }
}

fn Draft.add_line(edit self, words: [Str], line_number: Int) {
  match words {
    [] => {}
    ["film", name] => {
      if name.chars.any(c => c.is_unsafe_to_print()) { fail Problem.bad_film }
      if @films.has(name) { fail Problem.repeated_film }
      @films[name] = FilmDraft { line_number }
      @current_film = name
    }
    ["film", ..] => fail Problem.bad_film
    ["shots", ..] => {
      name = @current_film else fail Problem.shots_before_film
      @films[name].shots.append(parse_shots(words[1..]))
    }
    ["slow", worker, "by", factor, ..] => {
      slowdown =
        Slowdown.of(factor.to_int() else fail Problem.bad_slowdown) else fail Problem.bad_slowdown
      @add_trouble(worker, :slow(slowdown), parse_when(words[4..]) else fail Problem.bad_slowdown)
    }
    ["slow", ..] => fail Problem.bad_slowdown
    ["freeze" | "mute", worker, ..] => {
      ailment: Ailment = if words[0] == "freeze" { :frozen } else { :mute }
      @add_trouble(worker, ailment, parse_when(words[2..]) else fail Problem.bad_silence)
    }
    ["freeze" | "mute"] => fail Problem.bad_silence
    ["drain", worker, "at", start] =>
      @add_drain(worker, parse_time(start) else fail Problem.bad_drain)
    ["drain", ..] => fail Problem.bad_drain
    else => fail Problem.unknown_line
  }
}

fn Draft.add_trouble(edit self, number: Str, ailment: Ailment, when: When) {
  worker = @parse_worker(number)
  @troubles.push(Trouble { worker, ailment, start: when.start, length: when.length })
}

fn Draft.add_drain(edit self, number: Str, start: Duration) {
  worker = @parse_worker(number)
  if @drains.has(worker) { fail Problem.repeated_drain }
  @drains[worker] = start
}

fn Draft.parse_worker(self, word: Str) -> Size {
  number = word.to_int() else fail Problem.no_such_worker
  if not 1 <= number <= @workers { fail Problem.no_such_worker }
  number - 1
}

fn Draft.job(self, save_settings: SaveSettings?) -> Job {
  if @films.is_empty() { fail InvalidLine { line_number: 1, problem: :no_films } }

  var job = Job.new(save_settings)
  for name, film in @films {
    line_number = film.line_number
    if film.shots.is_empty() { fail InvalidLine { line_number, problem: :empty_film } }
    job.add_film(name, film.shots) catch _ {
      fail InvalidLine { line_number, problem: :too_much_work }
    }
  }

  job
}

// Reads the cost of one frame, and then the number of frames in each shot.
fn parse_shots(words: [Str]) -> List<Shot> {
  if words.size < 2 { fail Problem.bad_shots }
  frame_cost = parse_frame_cost(words[0])
  var shots = List<Shot>()
  for word in words[1..] {
    frames = Size.of(word.to_int() else fail Problem.bad_shots) else fail Problem.bad_shots
    if frames == 0 { fail Problem.bad_shots }
    shots.push(Shot { frames, frame_cost })
  }

  shots
}

// Rounding a cost below 1ms could lose much of a job's work.
fn parse_frame_cost(word: Str) -> Duration {
  match exact_time.parse(word) {
    :time(cost) if 0s < cost <= ten_years => cost
    :time(_) | :not_a_time => fail Problem.bad_shots
    :too_fine => fail Problem.fractional_cost
  }
}

data When { start: Duration, length: Duration? }

fn parse_when(words: [Str]) -> When? {
  match words {
    ["at", start] => When { start: try parse_time(start), length: none }
    ["at", start, "for", lasting] => {
      length = try parse_time(lasting)
      if length > 0s { When { start: try parse_time(start), length } } else { none }
    }
    else => none
  }
}

fn parse_time(word: Str) -> Duration? {
  duration = try time.parse_duration(word)
  if 0s <= duration <= ten_years { duration } else { none }
}
