// Compares the player's list with what fell. The order of the list doesn't affect what's right. It
// only helps to tell which wrong name was meant for which coin.
import ./kinds { Kind, count_of }
import ./lineup

part proofs/marking

// One thing that fell, and what the player took it for. `listed` is none if they missed it, and
// `fell` is none if they imagined it. `place` is its place in the handful, or else in their list.
pub data Mark { place: Size, fell: Kind?, listed: Kind? }

pub fn Mark.is_right(self) -> Bool { @fell == @listed }

pub spec fn fell_count(marks: [Mark], kind: Kind) -> Int { marks.count(it => it.fell == kind) }

pub spec fn listed_count(marks: [Mark], kind: Kind) -> Int { marks.count(it => it.listed == kind) }

pub spec fn is_short(kind: Kind?, fell: [Kind], listed: [Kind]) -> Bool {
  if kind is some(it) { count_of(listed, it) < count_of(fell, it) } else { true }
}

// A mark is wrong only if the list really has too few of what fell, and too many of what was named.
pub spec fn is_fair(mark: Mark, fell: [Kind], listed: [Kind]) -> Bool {
  mark.is_right() or (is_short(mark.fell, fell, listed) and is_short(mark.listed, listed, fell))
}

// The marks are in the order that things fell, and then come those for what was imagined.
pub spec fn follows(marks: [Mark], fell: [Kind]) -> Bool {
  marks.size >= fell.size
    and (every i in 0..fell.size { marks[i].place == i and marks[i].fell == fell[i] })
    and every i in fell.size..marks.size { marks[i].fell is none }
}

pub fn compare(fell: [Kind], listed: [Kind]) -> List<Mark> {
  // Each thing that fell is in just one mark, and so is each thing that was listed.
  claim every kind: Kind { fell_count(result, kind) == count_of(fell, kind) }
  claim every kind: Kind { listed_count(result, kind) == count_of(listed, kind) }
  claim every mark in result { is_fair(mark, fell, listed) }
  claim every mark in result { mark.fell is not none or mark.listed is not none }
  claim follows(result, fell)

  // A right list is never marked wrong, in whatever order it was made.
  claim if has_same_kinds(fell, listed) {
    every mark in result { mark.is_right() }
  }

  // A wrong name is never passed off as a miss and an extra, which would hide it from practice.
  claim (every mark in result { mark.fell is not none })
    or every mark in result { mark.listed is not none }

  var drops = loosen(fell, listed), names = loosen(listed, fell)
  right = pair_alike(edit drops, edit names)
  wrong = pair_rest(drops, names)
  prove every kind: Kind {
    loose_count(drops, kind) == 0 or loose_count(names, kind) == 0
  }

  prove every mark in wrong {
    if mark.fell is some(kind) { fell_count(wrong, kind) > 0 }
  }

  prove every mark in wrong {
    if mark.listed is some(kind) { listed_count(wrong, kind) > 0 }
  }

  var marks = right + wrong
  marks.sort_by(mark => (mark.fell is none, mark.place))
  proof sorted_marks_follow(marks, fell)
  marks
}

// Something that fell or was listed, and that hasn't been paired off yet. `along` is its place
// once the two lists are lined up.
data Loose { place: Size, along: Int, kind: Kind }

spec fn loose_count(loose: [Loose], kind: Kind) -> Int { loose.count(it => it.kind == kind) }

fn loosen(kinds: [Kind], others: [Kind]) -> List<Loose> {
  claim every kind: Kind { loose_count(result, kind) == count_of(kinds, kind) }
  claim every spot: Spot { loose_at(result, spot) == things_at(kinds, spot) }

  lined_up = lineup.places(kinds, others)
  var loose = List<Loose>()
  for place, kind in kinds { loose.push(Loose { place, along: lined_up[place], kind }) }

  loose
}

// Takes out each drop that has a name of its own kind, with that name.
fn pair_alike(edit drops: List<Loose>, edit names: List<Loose>) -> List<Mark> {
  claim every mark in result { mark.is_right() and mark.fell is not none }
  claim every drop in drops {
    every name in names { drop.kind != name.kind }
  }

  claim every kind: Kind {
    fell_count(result, kind) + loose_count(drops, kind) == loose_count(old drops, kind)
      and listed_count(result, kind) + loose_count(names, kind) == loose_count(old names, kind)
      and fell_count(result, kind) == listed_count(result, kind)
  }

  claim every spot: Spot {
    marks_at(result, spot) + loose_at(drops, spot) == loose_at(old drops, spot)
  }

  var marks = List<Mark>()
  while nearest(drops, names, must_be_alike: true) is some((i, j)) {
    drop = drops.remove(i)
    name = names.remove(j)
    marks.push(Mark { place: drop.place, fell: drop.kind, listed: name.kind })
  }

  marks
}

// Pairs the drops with the names as far as they go. What's left over was missed or imagined.
fn pair_rest(all_drops: [Loose], all_names: [Loose]) -> List<Mark> {
  claim every kind: Kind {
    fell_count(result, kind) == loose_count(all_drops, kind)
      and listed_count(result, kind) == loose_count(all_names, kind)
  }

  claim every spot: Spot { marks_at(result, spot) == loose_at(all_drops, spot) }
  claim every mark in result { mark.fell is not none or mark.listed is not none }
  claim (every mark in result { mark.fell is not none })
    or every mark in result { mark.listed is not none }

  var drops = all_drops.list(), names = all_names.list(), marks = List<Mark>()
  loop {
    invariant every kind: Kind {
      fell_count(marks, kind) + loose_count(drops, kind) == loose_count(all_drops, kind)
        and listed_count(marks, kind) + loose_count(names, kind) == loose_count(all_names, kind)
    }

    invariant every spot: Spot {
      marks_at(marks, spot) + loose_at(drops, spot) == loose_at(all_drops, spot)
    }

    invariant (names.is_empty() and every mark in marks { mark.fell is not none })
      or (drops.is_empty() and every mark in marks { mark.listed is not none })
      or every mark in marks { mark.fell is not none and mark.listed is not none }

    if nearest(drops, names, must_be_alike: false) is some((i, j)) {
      drop = drops.remove(i)
      name = names.remove(j)
      marks.push(Mark { place: drop.place, fell: drop.kind, listed: name.kind })
    } else if drops.pop() is some(missed) {
      marks.push(Mark { place: missed.place, fell: missed.kind, listed: none })
    } else if names.pop() is some(imagined) {
      marks.push(Mark { place: imagined.place, fell: none, listed: imagined.kind })
    } else {
      return marks
    }
  }
}

// The positions of the drop and the name that are nearest to each other.
fn nearest(drops: [Loose], names: [Loose], must_be_alike: Bool) -> (Size, Size)? {
  claim if result is some((i, j)) {
    i < drops.size and j < names.size and (not must_be_alike or drops[i].kind == names[j].kind)
  }

  claim if result is none {
    every drop in drops {
      every name in names { must_be_alike and drop.kind != name.kind }
    }
  }

  var best: (Size, Size)? = none, least_gap = 0
  for i, drop in drops {
    for j, name in names {
      if must_be_alike and drop.kind != name.kind { continue }
      gap = (drop.along - name.along).abs()
      if best is none or gap < least_gap { (best, least_gap) = (some((i, j)), gap) }
    }
  }

  best
}

pub spec fn has_same_kinds(fell: [Kind], listed: [Kind]) -> Bool {
  every kind: Kind { count_of(listed, kind) == count_of(fell, kind) }
}

// Whether the list has just what fell, in any order.
pub fn is_all_right(fell: [Kind], listed: [Kind]) -> Bool {
  claim result == has_same_kinds(fell, listed)

  Kind.all.all(kind => count_of(listed, kind) == count_of(fell, kind))
}
