import ./conversion { convert_frames }
import ./job { Shot }
import ./samples { even_job, every_other_shot, trouble_for }

fn expect_every_frame_once(done: Coordinator, frame_count: Size, has_saves: Bool = false) {
  var frame = 0
  for output in done.ledger.outputs() {
    expect output.span.start == frame and output.checksum == convert_frames(frame, output.span.end)
    is_save = has_saves and done.ledger.saves.has(output)
    expect is_save or done.attempts[output.attempt].fate is :won(_)
    frame = output.span.end
  }

  expect frame == frame_count
}

test "in whatever order the threads run, every frame is converted once" {
  tuning = Tuning { workers: 3, report_every: 50ms }
  expect_every_frame_once(simulate(only: [], () => run(even_job(6), tuning, [])), 60)
}

test "the threads end when every worker is silent for good" {
  troubles = List.filled_by(2, worker => trouble_for(worker, :mute, 50ms))
  done = simulate(only: [], () => run(even_job(4), Tuning { workers: 2 }, troubles))
  expect not done.ledger.is_complete()
}

test "the threads don't wait for one endless silence to turn into another" {
  troubles = [trouble_for(0, :mute, 50ms), trouble_for(0, :frozen, 1h)]
  started = Clock.monotonic()
  done = run(even_job(4), Tuning { workers: 1 }, troubles)
  expect not done.ledger.is_complete() and Clock.monotonic() - started < 1s
}

test "in whatever order the threads run, splits, backups and retries give the same frames" {
  troubles = [
    trouble_for(0, :slow(8), 0s),
    trouble_for(1, :mute, 60ms, 700ms),
    trouble_for(2, :frozen, 60ms),
  ]
  tuning = Tuning {
    workers: 5,
    pieces_per_worker: 1,
    report_every: 40ms,
    give_up_after: 600ms,
    budget: 320ms,
  }

  done = simulate(only: [], () => run(even_job(15), tuning, troubles))
  expect_every_frame_once(done, 150)
  expect done.budget.committed <= 320ms
}

test "on threads, a backup goes to the idle worker that's fastest by then" {
  troubles = [trouble_for(0, :slow(100), 50ms), trouble_for(1, :slow(10), 0s)]
  done = run(even_job(1), Tuning { workers: 3, budget: 110ms }, troubles)
  expect done.attempts[done.ledger.outputs()[0].attempt].worker == 2
}

test "in whatever order the threads run, saves are kept and no frame is accepted twice" {
  troubles = [
    trouble_for(0, :slow(8), 300ms),
    trouble_for(1, :mute, 300ms, 900ms),
    trouble_for(2, :frozen, 300ms),
  ]
  tuning = Tuning {
    workers: 5,
    pieces_per_worker: 1,
    report_every: 40ms,
    give_up_after: 600ms,
    budget: 500ms,
  }

  job = even_job(30, every_other_shot)
  done = simulate(only: [], () => run(job, tuning, troubles))
  expect_every_frame_once(done, 300, has_saves: true)
  expect done.budget.committed <= 500ms
}

test "on threads, a retry starts from the last save" {
  troubles = [trouble_for(0, :frozen, 600ms)]
  tuning = Tuning { workers: 2, pieces_per_worker: 1, allows_splits: false }
  done = run(even_job(16, every_other_shot), tuning, troubles)
  frozen =
    done.attempts.first_where(attempt => attempt.worker == 0) else panic("it was given a piece")
  expect frozen.fate == :abandoned and done.attempts[2].first_frame == frozen.first_frame + 40
}

test "in whatever order the threads run, a drained worker only takes over from one that's gone for good" {
  length: Duration? = each(none, 600ms)
  troubles = [trouble_for(0, :frozen, 50ms, length)]
  tuning = Tuning {
    workers: 2,
    report_every: 40ms,
    give_up_after: 200ms,
    drains: Map.of_pairs([(1, 0s)]),
  }

  done = simulate(only: [], () => run(even_job(3), tuning, troubles))
  expect_every_frame_once(done, 30)
  expect done.attempts.any(attempt => attempt.worker == 1) == (length is none)
}

test "in whatever order the threads run, a slow worker isn't given help before it's timed" {
  var job = Job.new()
  job.add_film("a", [49, 51].map(frames => Shot { frames, frame_cost: 10ms }))

  // Its brief silence leaves the only piece to worker 0.
  troubles = [trouble_for(1, :mute, 0s), trouble_for(1, :slow(8), 200ms)]
  tuning = Tuning { workers: 2, pieces_per_worker: 1, report_every: 150ms, budget: 1h }
  done = simulate(only: [], () => run(job, tuning, troubles))
  expect_every_frame_once(done, 100)
  expect done.attempts.map(attempt => attempt.worker) == [0]
}
