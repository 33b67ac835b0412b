// What the player has confused, worked out from their marks.
import ./kinds { Kind }
import ./marking { Mark }

// Two different kinds, in the order of `Kind`.
pub data Pair { first: Kind, second: Kind } where Int(first) < Int(second)

pub fn Pair.label(self) -> Text { "{@first.label} and {@second.label}" }

pub fn Pair.is_among(self, kinds: [Kind]) -> Bool { kinds.has(@first) and kinds.has(@second) }

// Whether one of the pair fell, and was taken for the other.
pub spec fn confuses(mark: Mark, pair: Pair) -> Bool {
  (mark.fell == pair.first and mark.listed == pair.second)
    or (mark.fell == pair.second and mark.listed == pair.first)
}

pub spec fn times_confused(marks: [Mark], pair: Pair) -> Int {
  marks.count(mark => confuses(mark, pair))
}

// Something that was missed or imagined wasn't confused with anything, so it has no pair.
pub fn pair_in(mark: Mark) -> Pair? {
  claim every pair: Pair { (result == pair) == confuses(mark, pair) }

  (fell, listed) = (try mark.fell, try mark.listed)
  if fell == listed { return none }
  if Int(fell) < Int(listed) {
    Pair { first: fell, second: listed }
  } else {
    Pair { first: listed, second: fell }
  }
}

// Each pair of these kinds, once for every time that it was confused.
pub fn confusions(marks: [Mark], among: [Kind]) -> List<Pair> {
  claim every pair: Pair {
    times_in(result, pair) == if pair.is_among(among) { times_confused(marks, pair) } else { 0 }
  }

  var pairs = List<Pair>()
  for mark in marks {
    if pair_in(mark) is some(pair) and pair.is_among(among) { pairs.push(pair) }
  }

  pairs
}

pub fn times_in(pairs: [Pair], wanted: Pair) -> Int { pairs.count(pair => pair == wanted) }

// The different pairs, with the most often confused first. Of those that tie, the latest is first.
pub fn ranked(pairs: [Pair]) -> List<Pair> {
  claim every pair in result { pairs.has(pair) }
  claim every pair in pairs { result.has(pair) }
  claim every pair in pairs { times_in(pairs, pair) <= times_in(pairs, result[0]) }
  claim every later in 0..result.size {
    every earlier in 0..later {
      result[earlier] != result[later]
        and times_in(pairs, result[earlier]) >= times_in(pairs, result[later])
    }
  }

  var distinct = List<Pair>()
  for pair in reverse pairs {
    invariant every later in 0..distinct.size {
      every earlier in 0..later { distinct[earlier] != distinct[later] }
    }

    if not distinct.has(pair) { distinct.push(pair) }
  }

  distinct.sorted_by(pair => -times_in(pairs, pair))
}

// One cell of the table of mix-ups.
pub fn times_marked(marks: [Mark], fell: Kind?, listed: Kind?) -> Int {
  marks.count(mark => mark.fell == fell and mark.listed == listed)
}

// The first mark of each different mistake.
pub fn mistakes(marks: [Mark]) -> List<Mark> {
  claim every mark in result { marks.has(mark) and not mark.is_right() }
  claim every mark in marks {
    mark.is_right() or times_marked(result, mark.fell, mark.listed) == 1
  }

  var found = List<Mark>()
  for mark in marks {
    if not mark.is_right() and times_marked(found, mark.fell, mark.listed) == 0 { found.push(mark) }
  }

  found
}
