// Runs a job on a simulated clock, which jumps from each event to the next. The same inputs always
// give the same run.
import ./coordinator { Coordinator }
import ./job { Job }
import ./messages { Letter, Report }
import ./trouble { Health, Trouble }
import ./tuning { Tuning }
import ./worker { Worker }

// Messages on their way. They all take equally long, so they're in the order of their arrival.
type Wire<T> { messages: Deque<(Duration, T)> = Deque() }

fn Wire.send(edit self, arrival: Duration, take message: T) {
  @messages.push_back((arrival, message))
}

fn Wire.next_arrival(self) -> Duration? { (try @messages.first()).0 }

fn Wire.receive(edit self, now: Duration) -> T? {
  if (try @next_arrival()) > now { return none }
  (_, message) = try @messages.pop_front()
  message
}

// A message as it leaves its sender.
pub type Sent = order(Letter) | report(Report)

// Returns the coordinator as it is when it's done, or when every worker is silent for good. Every
// message takes `latency` to arrive, and is shown to `watch` with the time that it was sent.
pub fn run(
  job: Job,
  tuning: Tuning,
  troubles: [Trouble],
  latency: Duration,
  watch: fn(Duration, Sent),
) -> Coordinator {
  var coordinator = Coordinator.new(job, tuning)
  var workers =
    List.filled_by(tuning.workers, id => Worker.new(id, tuning, Health.of(troubles, id)))
  var next_steps = List<Duration?>.filled(tuning.workers, 0s)
  var to_workers = Wire<Letter> {}, to_coordinator = Wire<Report> {}
  var reports = List<Report>(), now = 0s

  while not coordinator.is_done() {
    while to_workers.receive(now) is some(letter) {
      workers[letter.worker].deliver(letter.order)
      next_steps[letter.worker] = now
    }

    reports.clear()
    for id in 0..workers.size {
      if (next_steps[id] else continue) > now { continue }
      workers[id].step(job, now, edit reports)
      next_steps[id] = workers[id].next_step(job)
      if next_steps[id] is none { coordinator.note_departure(id) }
    }

    for report in reports {
      watch(now, :report(report))
      to_coordinator.send(now + latency, report)
    }

    reports.clear()
    while to_coordinator.receive(now) is some(report) { reports.push(report) }
    if not reports.is_empty() {
      for letter in coordinator.step(job, now, reports) {
        watch(now, :order(letter))
        to_workers.send(now + latency, letter)
      }
    }

    var next = earlier(to_workers.next_arrival(), to_coordinator.next_arrival())
    for next_step in next_steps { next = earlier(next, next_step) }
    now = next else break
  }

  coordinator
}

fn earlier(a: Duration?, b: Duration?) -> Duration? {
  if a is some(first) and b is some(second) { min(first, second) } else { a else b }
}
