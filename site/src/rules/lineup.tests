expect places([], [:pip]) == []
expect places([:sol, :pip], []) == [0, 1]
expect places([:sol, :pip], [:pip, :sol]) == [0, 1]

test "a wrong name is put where there's room for it between the right ones" {
  expect places([:sol, :pip, :tern], [:moon, :tern, :sol, :clover, :tern]) == [2, 3, 4]
}

test "with no right name to go by, a list is spread evenly" {
  expect places([:sol, :sol], List.filled(6, Kind.pip)) == [1, 4]
}
