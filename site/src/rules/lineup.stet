// Lines up two lists of different lengths, to tell where the shorter one left things out.
import ./kinds { Kind }

// `drift` is how far its things are, in all, from being spread evenly along the longer list.
data Lineup { places: List<Size> = [], unlike: Int = 0, drift: Int = 0 }

fn Lineup.cost(self) -> (Int, Int) { (@unlike, @drift) }

// The place of each of these things along whichever list is longer. They keep their order, and as
// many as possible are beside one of their own kind.
pub fn places(kinds: [Kind], others: [Kind]) -> List<Size> {
  size = max(kinds.size, others.size)

  // For each number of places that may be left out, this has the best lineup of the things so far.
  var best = List.filled(size - kinds.size + 1, Lineup {})
  for at, kind in kinds {
    for left_out in 0..best.size {
      place = at + left_out
      edit lineup = best[left_out]
      lineup.places.push(place)
      if others.get(place) != kind { lineup.unlike += 1 }
      lineup.drift += ((2 * at + 1) * size - (2 * place + 1) * kinds.size).abs()
      if left_out > 0 and best[left_out - 1].cost() <= best[left_out].cost() {
        best[left_out] = best[left_out - 1]
      }
    }
  }

  best[best.size - 1].places
}
