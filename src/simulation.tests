import ./conversion { convert_frames }
import ./samples { even_job }

test "four healthy workers each convert a quarter" {
  job = even_job(16)
  done = run(job, Tuning { workers: 4, pieces_per_worker: 2 }, [], 0s, (_, _) => {})
  outputs = done.ledger.outputs()
  expect outputs.map(output => output.span.start) == [0, 20, 40, 60, 80, 100, 120, 140]
  expect outputs.map(output => done.attempts[output.attempt].worker) == [0, 1, 2, 3, 0, 1, 2, 3]
  expect outputs.all(
    output => output.checksum == convert_frames(output.span.start, output.span.end)
  )
  expect done.attempts[3].fate == :won(210ms) and done.attempts[7].fate == :won(420ms)
}

test "each message takes the latency to arrive" {
  done = run(even_job(1), Tuning { workers: 1 }, [], 3ms, (_, _) => {})

  // The worker says that it's there, gets its order, and sends its output.
  expect done.attempts[0].fate == :won(3ms + 3ms + 110ms + 3ms)
}

test "a run ends unfinished when every worker is silent for good" {
  troubles = [
    Trouble { worker: 0, ailment: :frozen, start: 50ms, length: none },
    Trouble { worker: 1, ailment: :mute, start: 150ms, length: none },
  ]
  done = run(even_job(4), Tuning { workers: 2 }, troubles, 0s, (_, _) => {})
  expect not done.ledger.is_complete() and done.ledger.outputs().size == 1
}
