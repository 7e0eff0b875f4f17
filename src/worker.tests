import ./conversion { convert_frames }
import ./job { Span }
import ./ledger { Output }
import ./messages { Progress }
import ./samples { Spell, even_job, every_other_shot, trouble_for }
import ./trouble { Trouble }

const one_worker = Tuning { workers: 1, setup: 10ms, report_every: 50ms }

fn Worker.news_at(edit self, now: Duration, job: Job = even_job(10)) -> List<News> {
  var reports = List<Report>()
  @step(job, now, edit reports)
  reports.map(report => report.news)
}

// A worker that began frames 10 to 49 at time 0.
fn busy_worker(troubles: [Trouble] = []) -> Worker {
  var worker = Worker.new(0, one_worker, Health.of(troubles, 0))
  worker.deliver(:start(7, Span { start: 10, end: 50 }))
  _ = worker.news_at(0s)
  worker
}

fn finished_at(end: Size) -> News {
  :finished(
    Progress { frame: end, effort: 10ms + 10ms * (end - 10) },
    Output { attempt: 7, span: Span { start: 10, end }, checksum: convert_frames(10, end) },
  )
}

test "a worker reports its progress on time, and then its output" {
  var worker = busy_worker()
  expect worker.next_step(even_job(10)) == 50ms and worker.news_at(49ms) == []
  expect worker.news_at(55ms) == [:working(Progress { frame: 14, effort: 55ms })]
  expect worker.news_at(400ms) == [:working(Progress { frame: 49, effort: 400ms })]
  expect worker.next_step(even_job(10)) == 410ms
  expect worker.news_at(410ms) == [finished_at(50)]
  expect worker.news_at(450ms) == [:idle(Timing { work: 40ms, elapsed: 40ms })]
}

test "a worker that's woken late doesn't go past its range" {
  var worker = busy_worker()
  expect worker.news_at(1h) == [finished_at(50), :idle(Timing {})]
}

test "a worker stops when it's told to, unless it has finished" {
  var early = busy_worker(), late = busy_worker()
  early.deliver(:stop)
  late.deliver(:stop)
  expect early.news_at(30ms) == [:stopped(Progress { frame: 12, effort: 30ms })]
  expect late.news_at(410ms) == [finished_at(50), :idle(Timing {})]
}

fn answer_to(offered: Size, now: Duration) -> Size? {
  var worker = busy_worker()
  worker.deliver(:offer(offered))
  match worker.news_at(now)[0] {
    :promised(_, cut) => cut
    :refused(_) => none
    else => panic("an offer is answered")
  }
}

test answer_to {
  30, 0s    => 30
  30, 209ms => 30
  30, 210ms => 40  // It has just reached frame 30.
  21, 0s    => 30
  10, 0s    => 20
  30, 310ms => none
  50, 0s    => none
}

test "a worker waits at a promised cut until the split is confirmed or withdrawn" {
  var worker = busy_worker()
  worker.deliver(:offer(30))
  _ = worker.news_at(0s)
  expect worker.news_at(1s) == [:working(Progress { frame: 30, effort: 210ms })]
  expect worker.next_step(even_job(10)) == 1050ms

  is_confirmed = each(true, false)
  worker.deliver(if is_confirmed { :confirm } else { :withdraw })
  _ = worker.news_at(1s)
  expect worker.news_at(2s)[0] == finished_at(if is_confirmed { 30 } else { 50 })
}

test "a slow worker keeps reporting" {
  var worker = busy_worker([trouble_for(0, :slow(10), 400ms)])
  expect worker.news_at(460ms) == [:working(Progress { frame: 49, effort: 406ms })]
  expect worker.news_at(500ms) == [finished_at(50), :idle(Timing {})]
}

test "a silent worker says nothing until it's back, and only a mute one has worked meanwhile" {
  var mute = busy_worker([trouble_for(0, :mute, 20ms, 1s)])
  var frozen = busy_worker([trouble_for(0, :frozen, 20ms, 1s)])
  expect mute.news_at(1s) == [] and frozen.news_at(1s) == []
  expect mute.next_step(even_job(10)) == 1020ms
  expect mute.news_at(1020ms) == [finished_at(50), :idle(Timing {})]
  expect frozen.news_at(1020ms) == [:working(Progress { frame: 11, effort: 20ms })]
}

test "an idle worker reports what it could have done since its last report" {
  troubles = [trouble_for(0, :frozen, 0s, 20ms), trouble_for(0, :slow(10), 60ms)]
  var worker = Worker.new(0, one_worker, Health.of(troubles, 0))
  expect worker.news_at(20ms) == [:idle(Timing {})]
  expect worker.news_at(50ms) == [:idle(Timing { work: 30ms, elapsed: 30ms })]
  expect worker.news_at(70ms) == [] and worker.next_step(even_job(10)) == 100ms
  expect worker.news_at(100ms) == [:idle(Timing { work: 14ms, elapsed: 50ms })]

  // None of that is work on its next attempt.
  worker.deliver(:start(7, Span { start: 10, end: 50 }))
  expect worker.news_at(120ms) == [:working(Progress { frame: 10, effort: 0s })]
}

// A busy worker saves at frames 20 and 40 of this, when it has done 140ms and 370ms of work.
const saving_job = even_job(10, every_other_shot)

fn output_of(start: Size, end: Size) -> Output {
  Output { attempt: 7, span: Span { start, end }, checksum: convert_frames(start, end) }
}

test "a worker saves before its next frame, and sends the save as soon as it's done" {
  var worker = busy_worker()
  expect worker.news_at(139ms, saving_job) == [:working(Progress { frame: 20, effort: 139ms })]
  expect worker.next_step(saving_job) == 140ms
  expect worker.news_at(140ms, saving_job)
    == [:saved(Progress { frame: 20, effort: 140ms }, output_of(10, 20))]
  expect worker.news_at(150ms, saving_job) == [:working(Progress { frame: 21, effort: 150ms })]
}

test "a trouble slows or freezes a save" {
  var slow = busy_worker([trouble_for(0, :slow(2), 130ms)])
  _ = slow.news_at(130ms, saving_job)
  expect slow.news_at(149ms, saving_job) == []
  expect slow.news_at(150ms, saving_job)[0] is :saved(_, _)

  var frozen = busy_worker([trouble_for(0, :frozen, 130ms, 1s)])
  expect frozen.news_at(1130ms, saving_job) == [:working(Progress { frame: 20, effort: 130ms })]
  expect frozen.next_step(saving_job) == 1140ms
}

test "a mute worker's saves come in order when it's back, and then the rest of its output" {
  var worker = busy_worker([trouble_for(0, :mute, 20ms, 1s)])
  expect worker.news_at(500ms, saving_job) == []

  done = Progress { frame: 50, effort: 470ms }
  expect worker.news_at(1020ms, saving_job) == [
    :saved(done, output_of(10, 20)),
    :saved(done, output_of(20, 40)),
    :finished(done, output_of(40, 50)),
    :idle(Timing {}),
  ]
}

test "a worker saves at a promised cut only if the split is withdrawn" {
  var worker = busy_worker()
  worker.deliver(:offer(40))
  _ = worker.news_at(100ms, saving_job)
  expect worker.next_step(saving_job) == 140ms

  at_cut = Progress { frame: 40, effort: 340ms }
  expect worker.news_at(1s, saving_job) == [:saved(at_cut, output_of(10, 20)), :working(at_cut)]

  is_confirmed = each(true, false)
  worker.deliver(if is_confirmed { :confirm } else { :withdraw })
  expect worker.news_at(1s, saving_job) == []
  expect worker.news_at(1030ms, saving_job)
    == if is_confirmed {
      [:finished(at_cut, output_of(20, 40))]
    } else {
      [:saved(Progress { frame: 40, effort: 370ms }, output_of(20, 40))]
    }
}

test "a worker that has begun a save can only promise a later cut" {
  var worker = busy_worker()
  worker.deliver(:offer(20))
  expect worker.news_at(120ms, saving_job)[0]
    == :promised(Progress { frame: 20, effort: 120ms }, 30)
}

test "a checksum doesn't depend on the cuts, and shows a missed frame" (a: u8, b: u8) {
  (cut, end) = (Int(a), Int(a) + Int(b) + 1)
  expect convert_frames(0, cut) +% convert_frames(cut, end) == convert_frames(0, end)
  expect convert_frames(0, cut) +% convert_frames(cut + 1, end) != convert_frames(0, end)
}

test "a silent worker's next step is when it can next be heard, if it ever can" (
  silences: List<(Bool, Spell)>,
) {
  troubles = silences.map(((is_frozen, spell)) => {
    spell.to_trouble(0, if is_frozen { :frozen } else { :mute })
  })

  health = Health.of(troubles, 0)
  seconds = List.filled_by(12, second => 1s * second)
  for now in seconds.filter(time => health.is_silent(time)) {
    var worker = busy_worker(troubles)
    expect worker.news_at(now) == []
    expect worker.next_step(even_job(10))
      == seconds.first_where(time => time > now and not health.is_silent(time))
  }
}
