const real: List<Drop> = [
  Drop { kind: :pip, at_ms: 700, force: 55, across: -60 },
  Drop { kind: :moon, at_ms: 1100, force: 100, across: 60 },
]

test "a right list sounds just like the real handful, in whatever order it was made" {
  expect reenact(real, [:moon, :pip]) == real
}

test "a wrong name changes only the kind" {
  expect reenact(real, [:pip, :tern]) == [real[0], Drop { ..real[1], kind: :tern }]
}

test "a miss leaves a gap, and extras come afterward" {
  expect reenact(real, [:moon]) == [real[1]]
  version = reenact(real, [:sol, :pip, :moon, :button])
  expect version.map(drop => (drop.kind, drop.at_ms))
    == [(Kind.pip, 700), (Kind.moon, 1100), (Kind.sol, 1480), (Kind.button, 1860)]
}
