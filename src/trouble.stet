// What goes wrong for the workers. The coordinator never sees any of this, only its effects.
import random

pub type Slowdown = Int where 2 <= it <= max_slowdown

pub const max_slowdown = 1000

pub type Ailment =
  | slow(Slowdown)  // takes this many times as long
  | frozen          // does no work, and no messages get in or out
  | mute            // works on, but no messages get in or out

// With no length, the trouble lasts for good.
pub data Trouble { worker: Size, ailment: Ailment, start: Duration, length: Duration? }
  where start >= 0s and (length else 1us) > 0s

// Makes up troubles for a job that would take healthy workers about `share`. All of them pass.
pub fn draw(seed: Int, count: Size, workers: Size, share: Duration) -> List<Trouble> {
  require workers > 0

  var rng = random.new(seed)
  List.filled_by(count, _ => {
    ailment: Ailment = match rng.below(4) {
      0 => :frozen
      1 => :mute
      else => :slow(rng.between(3, 12))
    }

    start = share / 1000 * rng.below(1000)
    length = share / 1000 * rng.between(200, 3000) + 1ms
    Trouble { worker: rng.below(workers), ailment, start, length }
  })
}

// Returns how long each trouble really lasts, or none for good, given them in the order they start.
pub fn real_lengths(troubles: [Trouble]) -> List<Duration?> {
  require troubles.map(each => each.start).is_sorted()

  claim result.size == troubles.size
  claim every index in 0..troubles.size { ends_in_time(troubles, index, result[index]) }

  var lengths = troubles.map(each => each.length), next_starts = Map<Size, Duration>()
  for index, trouble in reverse troubles {
    invariant every done in index..troubles.size { ends_in_time(troubles, done, lengths[done]) }
    invariant every done in index..troubles.size {
      next_starts.get(troubles[done].worker) is some(start) and start <= troubles[done].start
    }

    if next_starts.get(trouble.worker) is some(next_start) {
      gap = next_start - trouble.start
      lengths[index] = min(trouble.length else gap, gap)
    }

    next_starts[trouble.worker] = trouble.start
  }

  lengths
}

// Whether a trouble of this length is over by the time that any later one of its worker starts.
spec fn ends_in_time(troubles: [Trouble], index: Int, length: Duration?) -> Bool {
  trouble = troubles.get(index) else return false
  every later in index + 1..troubles.size {
    if troubles[later].worker == trouble.worker {
      length is some(time) and time <= troubles[later].start - trouble.start
    }
  }
}

// A phase lasts until the next one starts.
data Phase { start: Duration, ailment: Ailment? }

// One worker's health over time.
pub type Health { phases: List<Phase> }

// A worker has one trouble at a time, so each of its troubles ends the one before.
pub fn Health.of(troubles: [Trouble], worker: Size) -> Health {
  var phases: List<Phase> = [Phase { start: 0s, ailment: none }]
  for trouble in troubles.filter(each => each.worker == worker).sorted_by(each => each.start) {
    while phases.last() is some(last) and last.start >= trouble.start { phases.pop() }
    phases.push(Phase { start: trouble.start, ailment: trouble.ailment })
    if trouble.length is some(length) {
      phases.push(Phase { start: trouble.start + length, ailment: none })
    }
  }

  Health { phases }
}

fn Health.phase_index(self, time: Duration) -> Int {
  @phases.partition_point(phase => phase.start <= time) - 1
}

fn Health.phase_at(self, time: Duration) -> Phase { @phases[@phase_index(time)] }

fn Phase.is_silent(self) -> Bool { @ailment is some(:frozen | :mute) }

pub fn Health.is_silent(self, time: Duration) -> Bool { @phase_at(time).is_silent() }

// Returns when the worker can next be heard, or none if it's silent for good.
pub fn Health.silence_end(self, time: Duration) -> Duration? {
  require @is_silent(time)

  @phases[@phase_index(time)..].first_where(phase => not phase.is_silent())?.start
}

pub fn Health.next_change(self, time: Duration) -> Duration? {
  @phases.get(@phase_index(time) + 1)?.start
}

// Returns how long some work would take, if the health at this time lasted.
pub fn Health.time_for(self, work: Duration, time: Duration) -> Duration {
  require not @is_silent(time)

  if @phase_at(time).ailment is some(:slow(slowdown)) { work * slowdown } else { work }
}

// Returns how much work can be done between two times.
pub fn Health.work_between(self, start: Duration, end: Duration) -> Duration {
  var work = 0s, time = start
  while time < end {
    until = min(end, @next_change(time) else end)
    phase = @phase_at(time)
    work += phase.work_by(until) - phase.work_by(time)
    time = until
  }

  work
}

// Counting from the start of the phase keeps rounding from adding up over many short steps.
fn Phase.work_by(self, time: Duration) -> Duration {
  match @ailment {
    none | some(:mute) => time - @start
    some(:slow(slowdown)) => (time - @start) / slowdown
    some(:frozen) => 0s
  }
}
