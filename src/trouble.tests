import ./samples { trouble_for }

test "each ailment has its own effect on work and on messages" {
  troubles = [
    trouble_for(0, :mute, 7s, 1s),
    trouble_for(0, :slow(4), 1s, 2s),
    trouble_for(0, :frozen, 4s, 2s),
  ]
  health = Health.of(troubles, 0)
  work = List.filled_by(9, second => health.work_between(1s * second, 1s * (second + 1)).ms())
  expect work == [1000, 250, 250, 1000, 0, 0, 1000, 1000, 1000]
  expect health.work_between(0s, 9s) == 5.5s
  expect [0, 1, 2, 3, 4, 5, 6, 7, 8].filter(second => health.is_silent(1s * second)) == [4, 5, 7]
  expect Health.of(troubles, 1).work_between(0s, 9s) == 9s
}

test "a trouble ends the one before it, and of two that start together the last counts" {
  health = Health.of(
    [trouble_for(0, :mute, 0s, 9s), trouble_for(0, :frozen, 0s, 9s), trouble_for(0, :mute, 2s, 1s)],
    0,
  )
  expect health.work_between(0s, 5s) == 3s
  expect health.next_change(2s) == 3s and health.next_change(3s) is none
}

test "short steps lose no work to rounding" {
  health = Health.of([trouble_for(0, :slow(7), 0s)], 0)
  var work = 0s
  for step in 0..700 { work += health.work_between(1us * step, 1us * (step + 1)) }
  expect work == 100us
}

test "drawn troubles repeat with the seed, and all pass" (seed: Int) {
  troubles = draw(seed, 5, 3, 1s)
  expect troubles == draw(seed, 5, 3, 1s) and troubles.size == 5
  expect troubles.all(each => each.worker < 3 and each.start < 1s and each.length is not none)
}
