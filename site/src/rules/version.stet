// The player's version of a handful, to hear beside the real one.
import ./drops { Drop, kinds_of }
import ./kinds { Kind, count_of }
import ./marking

const extra_gap_ms = 380

// Each thing that they listed lands just when, where and as hard as the thing that it was taken
// for, so the only differences to hear are their mistakes. What they imagined comes afterward.
pub fn reenact(real: [Drop], listed: [Kind]) -> List<Drop> {
  claim every kind: Kind { count_of(kinds_of(result), kind) == count_of(listed, kind) }

  // A right list sounds just like the real handful, in whatever order it was made.
  claim if marking.has_same_kinds(kinds_of(real), listed) { result == real }

  // A name that was meant for a real drop changes nothing about it but its kind.
  spec marked = marking.compare(kinds_of(real), listed)
  claim every i in 0..real.size {
    if marked[i].listed is some(named) { result.has(Drop { ..real[i], kind: named }) }
  }

  marks = marking.compare(kinds_of(real), listed)
  var version = List<Drop>()
  for at, mark in marks {
    invariant every kind: Kind {
      count_of(kinds_of(version), kind) == marking.listed_count(marks[..at], kind)
    }

    invariant if marking.has_same_kinds(kinds_of(real), listed) { version == real[..at] }

    invariant every i in 0..min(at, real.size) {
      if marks[i].listed is some(kind) { version.has(Drop { ..real[i], kind }) }
    }

    named = mark.listed else continue
    version.push(
      if mark.fell is none {
        extra(named, real, at - real.size)
      } else {
        Drop { ..real[mark.place], kind: named }
      }
    )
  }

  version
}

// These land along the front of the case, which real handfuls leave clear.
fn extra(kind: Kind, real: [Drop], number: Int) -> Drop {
  at_ms = (real.last()?.at_ms else 0) + extra_gap_ms * (number + 1)
  Drop { kind, at_ms, across: -80 + 30 * (number % 6), depth: 100 }
}
