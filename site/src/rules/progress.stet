// What the page remembers about its player.
import json { Json }
import ./kinds { Kind }
import ./marking { Mark }
import ./round { Attempt }
import ./streets { Street }

// Only this many handfuls count, so that a pair drops out of practice once it has been learned.
pub const handfuls_remembered = 30

pub data Progress {
  heard: List<Kind> = [],
  recent: List<Attempt> = [],
  best_scores: Map<Street, Int> = Map(),
}

pub Progress is Json

pub fn Progress.hear(edit self, kind: Kind) {
  if not @heard.has(kind) { @heard.push(kind) }
}

// These have to be heard alone before the player can count in the street.
pub fn Progress.unheard(self, street: Street) -> List<Kind> {
  street.kinds().filter(kind => not @heard.has(kind))
}

pub fn Progress.record(edit self, attempt: Attempt) {
  spec all = old @recent + [attempt]
  claim @recent == all[max(0, all.size - handfuls_remembered)..]

  @recent.push(attempt)
  @recent.remove_range(0, max(0, @recent.size - handfuls_remembered))
}

pub fn Progress.record_score(edit self, street: Street, score: Int) {
  @best_scores[street] = max(score, @best_scores.get(street) else 0)
}

pub fn Progress.marks(self) -> List<Mark> { @recent.flat_map(attempt => attempt.marks()) }
