const pip_clover = Pair { first: :pip, second: :clover }
const moon_washer = Pair { first: :moon, second: :washer }

fn some_marks() -> List<Mark> {
  marking.compare([:pip, :sol], [:clover, :sol])
    + marking.compare([:clover], [:pip, :tern])
    + marking.compare([:washer, :anchor], [:moon])
}

test "a pair counts in both directions, and what was missed or imagined doesn't count" {
  expect confusions(some_marks(), Kind.all) == [pip_clover, pip_clover, moon_washer]
}

test "a pair is left out unless both of its kinds are asked about" {
  expect confusions(some_marks(), [:pip, :moon, :washer]) == [moon_washer]
}

test "the table keeps the directions apart" {
  expect times_marked(some_marks(), :washer, :moon) == 1
  expect times_marked(some_marks(), :moon, :washer) == 0
  expect times_marked(some_marks(), :anchor, none) == 1
  expect times_marked(some_marks(), none, :tern) == 1
}

expect ranked([]) == []
expect ranked([pip_clover, pip_clover, moon_washer]) == [pip_clover, moon_washer]
expect ranked([pip_clover, moon_washer]) == [moon_washer, pip_clover]
