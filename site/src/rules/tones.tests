test "a gentle Anchor has the same pitches as a hard one, at half the loudness" {
  gentle = partials(Drop { kind: :anchor, force: 50 })
  hard = partials(Drop { kind: :anchor, force: 100 })
  expect gentle.map(it => it.hertz) == [880, 1530, 2110, 4650]
  expect hard.map(it => it.hertz) == [880, 1530, 2110, 4650]
  expect gentle.map(it => it.pulses[0].loudness) == [230_000, 160_000, 120_000, 70_000]
  expect hard.map(it => it.pulses[0].loudness) == [460_000, 320_000, 240_000, 140_000]
}

test "a handful is silent once its longest ring is over, which may not be the last one's" {
  sol = Drop { kind: :sol }
  expect silent_ms([]) == 0
  expect silent_ms([sol, Drop { kind: :button, at_ms: 200 }]) == silent_ms([sol])
}
