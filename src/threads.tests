import ./conversion { convert_frames }
import ./samples { even_job }

test "in whatever order the threads run, every frame is converted once" {
  job = even_job(6)
  done = simulate(only: [], () => run(job, Tuning { workers: 3, report_every: 50ms }, []))
  var frame = 0
  for output in done.ledger.outputs() {
    expect output.span.start == frame and output.checksum == convert_frames(frame, output.span.end)
    frame = output.span.end
  }

  expect frame == 60
}

test "the threads end when every worker is silent for good" {
  troubles =
    List.filled_by(2, worker => Trouble { worker, ailment: :mute, start: 50ms, length: none })
  done = simulate(only: [], () => run(even_job(4), Tuning { workers: 2 }, troubles))
  expect not done.ledger.is_complete()
}
