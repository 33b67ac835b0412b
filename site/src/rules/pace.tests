fn pips_at(times: [Int]) -> List<Drop> { times.map(at_ms => Drop { kind: :pip, at_ms }) }

test "slow landings count from the real handful's first, even in a version that lacks it" {
  real = pips_at([700, 900, 1100])
  expect Pace.slow.space(real, real) == pips_at([700, 1300, 1900])
  expect Pace.slow.space(pips_at([900, 1480]), real) == pips_at([1300, 3040])
}

test "nothing, one thing, or things that land together are the same at any pace" {
  real = pips_at(List.filled(each(0, 1, 2), 700))
  expect Pace.slow.space(real, real) == real
}
