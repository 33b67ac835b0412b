// The things that land in the case. Money is counted in pips, and the smallest coin is worth one.
import json { Json }

pub table Kind | label: Str | pips: Int {
  pip          | "Pip"      | 1
  clover       | "Clover"   | 2
  tern         | "Tern"     | 5
  moon         | "Moon"     | 10
  anchor       | "Anchor"   | 20
  sol          | "Sol"      | 50
  button       | "Button"   | 0
  washer       | "Washer"   | 0
}

pub Kind is Json

pub fn Kind.is_coin(self) -> Bool { self is not (:button | :washer) }

// Every coin is worth something, and a button or a washer is worth nothing.
claim every kind: Kind {
  if kind.is_coin() { kind.pips > 0 } else { kind.pips == 0 }
}

// What a heap is worth once it's sorted into piles. The values are written out again on purpose.
pub spec fn worth_in_piles(kinds: [Kind]) -> Int {
  count_of(kinds, :pip)
    + 2 * count_of(kinds, :clover)
    + 5 * count_of(kinds, :tern)
    + 10 * count_of(kinds, :moon)
    + 20 * count_of(kinds, :anchor)
    + 50 * count_of(kinds, :sol)
}

pub fn total(kinds: [Kind]) -> Int {
  claim result == worth_in_piles(kinds)

  var pips = 0
  for at, kind in kinds {
    invariant pips == worth_in_piles(kinds[..at])

    pips += kind.pips
  }

  pips
}

pub fn count_of(kinds: [Kind], wanted: Kind) -> Int { kinds.count(kind => kind == wanted) }
