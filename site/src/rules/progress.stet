// What the page remembers about its player.
import json { Json }
import ./kinds { Kind }
import ./marking { Mark }
import ./round { Attempt }
import ./streets { Street }

// Only this many handfuls count, so that a pair drops out of practice once it has been learned.
pub const handfuls_remembered = 30

pub data Progress {
  heard: List<Kind> = [],
  recent: List<Attempt> = [],
  best_scores: Map<Street, Int> = Map(),
}

pub Progress is Json

pub fn Progress.hear(edit self, kind: Kind) {
  claim every other: Kind {
    @heard.has(other) == (other == kind or (old @heard).has(other))
  }

  claim identical(self, Progress { ..old self, heard: @heard })

  if not @heard.has(kind) { @heard.push(kind) }
}

// These have to be heard alone before the player can count in the street.
pub fn Progress.unheard(self, street: Street) -> List<Kind> {
  claim every kind: Kind {
    result.has(kind) == (street.kinds().has(kind) and not @heard.has(kind))
  }

  street.kinds().filter(kind => not @heard.has(kind))
}

pub fn Progress.record(edit self, attempt: Attempt) {
  spec all = old @recent + [attempt]
  claim @recent == all[max(0, all.size - handfuls_remembered)..]
  claim identical(self, Progress { ..old self, recent: @recent })

  @recent.push(attempt)
  @recent.remove_range(0, max(0, @recent.size - handfuls_remembered))
}

pub fn Progress.record_score(edit self, street: Street, score: Int) {
  spec before = old @best_scores
  claim @best_scores.get(street) == max(score, before.get(street) else 0)
  claim every other: Street {
    other == street or @best_scores.get(other) == before.get(other)
  }

  claim identical(self, Progress { ..old self, best_scores: @best_scores })

  // No round can cost the player a best score.
  claim every earned, best in before { @best_scores.get(earned) is some(now) and now >= best }

  @best_scores[street] = max(score, @best_scores.get(street) else 0)
}

pub fn Progress.marks(self) -> List<Mark> { @recent.flat_map(attempt => attempt.marks()) }
