import ../rules/kinds { Kind }

test "a drop is in the air except at its strikes, and then lies still" {
  drop = Drop { kind: each(Kind.all), at_ms: 700, force: each(50, 100), across: 40 }
  touches = rattle.strikes(drop).map(strike => strike.at_ms)
  expect pose(drop, 440) is none
  for ms in 441..=rattle.rest_ms(drop) { expect (pose(drop, ms)?.height == 0.0) == touches.has(ms) }
  expect pose(drop, 9000) == at_rest(drop)
}
