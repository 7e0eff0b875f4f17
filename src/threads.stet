// Runs a job in real time, with a thread for each worker and one for the coordinator.
import cores
import tasks
import ./coordinator { Coordinator }
import ./job { Job }
import ./messages { Letter, Order, Report }
import ./trouble { Health, Trouble }
import ./tuning { Tuning }
import ./worker { Worker }

// The only state that the threads share. Messages are passed in batches, so that each step of a
// worker or the coordinator takes the lock just a few times.
locked port Mail = Mailboxes {
  send_orders,
  has_orders,
  take_orders,
  send_reports,
  has_reports,
  take_reports,
  leave,
  take_departures,
  close,
  outcome,
}

type Mailboxes {
  orders: List<List<Order>>,  // for each worker
  reports: List<Report> = [],
  present: Size,                 // how many workers may still report
  departures: List<Size> = [],   // the workers that have left since the coordinator last asked
  outcome: Coordinator? = none,  // set when the run is over
}

fn Mailboxes.send_orders(edit self, letters: [Letter]) {
  for letter in letters { @orders[letter.worker].push(letter.order) }
}

fn Mailboxes.has_orders(self, worker: Size) -> Bool {
  @outcome is not none or not @orders[worker].is_empty()
}

// Returns none once the run is over.
fn Mailboxes.take_orders(edit self, worker: Size) -> List<Order>? {
  if @outcome is none { replace(edit @orders[worker], []) } else { none }
}

fn Mailboxes.send_reports(edit self, reports: [Report]) { @reports.extend(reports) }

fn Mailboxes.has_reports(self) -> Bool { @present == 0 or not @reports.is_empty() }

// Returns none if no more can come.
fn Mailboxes.take_reports(edit self) -> List<Report>? {
  if @present == 0 and @reports.is_empty() { none } else { replace(edit @reports, []) }
}

fn Mailboxes.leave(edit self, worker: Size) {
  @present -= 1
  @departures.push(worker)
}

fn Mailboxes.take_departures(edit self) -> List<Size> { replace(edit @departures, []) }

fn Mailboxes.close(edit self, take coordinator: Coordinator) { @outcome = coordinator }

fn Mailboxes.outcome(edit self) -> Coordinator? { @outcome.take() }

// What every thread is given.
data Shared { started: MonotonicTime, reported: tasks.Notify, ordered: List<tasks.Notify> }

fn Shared.now(self) -> Duration { Clock.monotonic() - @started }

// Returns the coordinator as it is when it's done, or when every worker is silent for good.
pub fn run(job: Job, tuning: Tuning, troubles: [Trouble]) -> Coordinator {
  planned = Coordinator.new(job, tuning)
  workers = List.filled_by(tuning.workers, id => Worker.new(id, tuning, Health.of(troubles, id)))
  shared = Shared {
    started: Clock.monotonic(),
    reported: tasks.Notify.new(),
    ordered: List.filled_by(tuning.workers, _ => tasks.Notify.new()),
  }

  with Mail = Mailboxes { orders: List.filled(tuning.workers, []), present: tuning.workers } {
    cores.each(tuning.workers + 1, thread => {
      if thread == 0 {
        coordinate(job, planned, shared)
      } else {
        work(job, workers[thread - 1], shared)
      }
    })

    Mail.outcome() else panic("the coordinator closes the mail before its thread ends")
  }
}

fn coordinate(job: Job, take coordinator: Coordinator, shared: Shared) {
  proved require identical(job, coordinator.job)

  while not coordinator.is_done() {
    if not shared.reported.wait_until(forever, () => Mail.has_reports()) { break }
    reports = Mail.take_reports() else break
    for worker in Mail.take_departures() { coordinator.note_departure(worker) }
    letters = coordinator.step(job, shared.now(), reports)
    if not letters.is_empty() { Mail.send_orders(letters) }
    for letter in letters { shared.ordered[letter.worker].wake_all() }
  }

  Mail.close(coordinator)
  for ordered in shared.ordered { ordered.wake_all() }
}

fn work(job: Job, take worker: Worker, shared: Shared) {
  id = worker.id
  var reports = List<Report>()
  while Mail.take_orders(id) is some(orders) {
    for order in orders { worker.deliver(order) }
    reports.clear()
    worker.step(job, shared.now(), edit reports)
    if not reports.is_empty() {
      Mail.send_reports(reports)
      shared.reported.wake_all()
    }

    next_step = worker.next_step(job) else break
    _ = shared.ordered[id].wait_until(next_step - shared.now(), () => Mail.has_orders(id))
  }

  Mail.leave(id)
  shared.reported.wake_all()
}
