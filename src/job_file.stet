// Reads a job file. README.md describes the format.
import time
import ./job { Job, Shot, ten_years }

pub table Problem   | message: LogLine {
  unknown_line      | "expected a line that begins with film or shots"
  bad_film          | "expected film NAME"
  repeated_film     | "there's already a film with this name"
  empty_film        | "this film has no shots"
  no_films          | "there are no films"
  bad_shots         | "expected shots COST FRAMES..., all above zero, as in: shots 2ms 48 120"
  shots_before_film | "shots have to come after a film line"
  too_much_work     | "this film takes the job past ten years of work"
}

pub data InvalidLine { line_number: Int, problem: Problem }

data FilmDraft { line_number: Int, shots: List<Shot> = [] }

type Draft { films: Map<Text, FilmDraft> = Map(), current_film: Text? = none }

pub fn parse(text: Str) -> Job {
  var draft = Draft {}
  for index, line in text.lines() {
    line_number = index + 1
    (content, _) = line.cut('#')
    draft.add_line(content.words().list(), line_number) catch problem {
      fail InvalidLine { line_number, problem }
    }
  }

  draft.job()
}

fn Draft.add_line(edit self, words: [Str], line_number: Int) {
  match words {
    [] => {}
    ["film", name] => {
      if name.chars.any(c => c.is_unsafe_to_print()) { fail Problem.bad_film }
      if @films.has(name) { fail Problem.repeated_film }
      @films[name] = FilmDraft { line_number }
      @current_film = name
    }
    ["film", ..] => fail Problem.bad_film
    ["shots", ..] => {
      name = @current_film else fail Problem.shots_before_film
      @films[name].shots.append(parse_shots(words[1..]) else fail Problem.bad_shots)
    }
    else => fail Problem.unknown_line
  }
}

fn Draft.job(self) -> Job {
  if @films.is_empty() { fail InvalidLine { line_number: 1, problem: :no_films } }

  var job = Job.new()
  for name, film in @films {
    line_number = film.line_number
    if film.shots.is_empty() { fail InvalidLine { line_number, problem: :empty_film } }
    job.add_film(name, film.shots) catch _ {
      fail InvalidLine { line_number, problem: :too_much_work }
    }
  }

  job
}

// Reads the cost of one frame, and then the number of frames in each shot.
fn parse_shots(words: [Str]) -> List<Shot>? {
  if words.size < 2 { return none }
  frame_cost = try parse_time(words[0])
  var shots = List<Shot>()
  for word in words[1..] {
    frames = try Size.of(try word.to_int())
    if frames == 0 or frame_cost == 0s { return none }
    shots.push(Shot { frames, frame_cost })
  }

  shots
}

fn parse_time(word: Str) -> Duration? {
  duration = try time.parse_duration(word)
  if 0s <= duration <= ten_years { duration } else { none }
}
