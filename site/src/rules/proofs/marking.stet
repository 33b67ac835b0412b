part of marking

// Why sorting puts each mark at the place of the thing that it's about. Pairing off keeps just one
// mark for each place, so the marks have nowhere else to go.

// A kind at a place in the handful.
data Spot { place: Size, kind: Kind }

spec fn things_at(things: [Kind], spot: Spot) -> Int {
  if things.get(spot.place) == spot.kind { 1 } else { 0 }
}

spec fn loose_at(loose: [Loose], spot: Spot) -> Int {
  loose.count(it => it.place == spot.place and it.kind == spot.kind)
}

spec fn marks_at(marks: [Mark], spot: Spot) -> Int {
  marks.count(it => it.place == spot.place and it.fell == spot.kind)
}

spec fn is_in_order(marks: [Mark]) -> Bool {
  every later in 0..marks.size {
    every earlier in 0..later {
      marks[later].fell is none
        or (marks[earlier].fell is not none and marks[earlier].place <= marks[later].place)
    }
  }
}

proof fn sorted_marks_follow(marks: [Mark], fell: [Kind]) {
  require is_in_order(marks)
  require every spot: Spot { marks_at(marks, spot) == things_at(fell, spot) }
  claim follows(marks, fell)

  first_marks_follow(marks, fell, fell.size)
  prove every i in fell.size..marks.size { marks[i].fell is none } by {
    place_is_new(marks, fell, fell.size, i)
  }
}

spec fn follows_up_to(marks: [Mark], fell: [Kind], size: Int) -> Bool {
  0 <= size <= fell.size
    and size <= marks.size
    and every i in 0..size { marks[i].place == i and marks[i].fell == fell[i] }
}

proof fn first_marks_follow(marks: [Mark], fell: [Kind], size: Int) {
  require is_in_order(marks) and 0 <= size <= fell.size
  require every spot: Spot { marks_at(marks, spot) == things_at(fell, spot) }
  claim follows_up_to(marks, fell, size)

  if size > 0 {
    last = size - 1
    first_marks_follow(marks, fell, last)
    prove marks_at(marks, Spot { place: last, kind: fell[last] }) == 1

    // This place's mark is still to come, and no mark that's still to come sorts before it.
    prove any i in last..marks.size { marks[i].place == last and marks[i].fell == fell[last] }
    place_is_new(marks, fell, last, last)
  }
}

// Once the first places have their marks, a later mark can only be about a later place.
proof fn place_is_new(marks: [Mark], fell: [Kind], size: Int, at: Int) {
  require follows_up_to(marks, fell, size) and size <= at < marks.size
  require every spot: Spot { marks_at(marks, spot) == things_at(fell, spot) }
  claim if marks[at].fell is some(kind) {
    marks[at].place >= size and fell.get(marks[at].place) == kind
  }

  if marks[at].fell is some(kind) {
    spot = Spot { place: marks[at].place, kind }
    prove marks_at(marks[at..], spot) > 0
    prove marks_at(marks, spot) == marks_at(marks[..at], spot) + marks_at(marks[at..], spot)
    prove fell.get(spot.place) == kind
    prove if spot.place < size { marks_at(marks[..at], spot) > 0 }
  }
}
