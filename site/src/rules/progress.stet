// What the page remembers about its player.
import json { Json }
import ./busking_set { Length, Outcome }
import ./kinds { Kind }
import ./marking { Mark, is_short }
import ./mixups { Pair }
import ./round { Attempt }
import ./streets { Street }

// Only this many handfuls count, so that a pair drops out of practice once it has been learned.
pub const handfuls_remembered = 30

const sets_listed = 10

// Other files can change it only through the methods here, whose claims say what each leaves alone.
pub type Progress {
  pub readonly heard: List<Kind> = [],
  pub readonly recent: List<Attempt> = [],
  pub readonly best_scores: Map<Street, Int> = Map(),
  pub readonly sets: List<Outcome> = [],
  pub readonly best_sets: Map<Street, Length> = Map(),
}

pub Progress is Json

pub fn Progress.new() -> Progress { Progress {} }

pub fn Progress.hear(edit self, kind: Kind) {
  claim every other: Kind {
    @heard.has(other) == (other == kind or (old @heard).has(other))
  }

  claim identical(self, Progress { ..old self, heard: @heard })

  if not @heard.has(kind) { @heard.push(kind) }
}

// These have to be heard alone before the player can count in the street.
pub fn Progress.unheard(self, street: Street) -> List<Kind> {
  claim every kind: Kind {
    result.has(kind) == (street.kinds().has(kind) and not @heard.has(kind))
  }

  street.kinds().filter(kind => not @heard.has(kind))
}

pub fn Progress.record(edit self, attempt: Attempt) {
  spec all = old @recent + [attempt]
  claim @recent == all[max(0, all.size - handfuls_remembered)..]
  claim identical(self, Progress { ..old self, recent: @recent })

  @recent.push(attempt)
  @recent.remove_range(0, max(0, @recent.size - handfuls_remembered))
}

pub fn Progress.record_score(edit self, street: Street, score: Int) {
  spec before = old @best_scores
  claim @best_scores.get(street) == max(score, before.get(street) else 0)
  claim every other: Street {
    other == street or @best_scores.get(other) == before.get(other)
  }

  claim identical(self, Progress { ..old self, best_scores: @best_scores })

  // No round can cost the player a best score.
  claim every earned, best in before { @best_scores.get(earned) is some(now) and now >= best }

  @best_scores[street] = max(score, @best_scores.get(street) else 0)
}

pub fn Progress.record_set(edit self, outcome: Outcome) {
  spec all = [outcome] + old @sets
  claim @sets == all[..min(all.size, 10)]

  spec before = old @best_sets
  claim every street: Street {
    if street == outcome.street and outcome.answer == outcome.takings {
      @best_sets.get(street) == max(outcome.length, before.get(street) else 0)
    } else {
      @best_sets.get(street) == before.get(street)
    }
  }

  // A set never changes what the player practices, or costs them a best.
  claim identical(self, Progress { ..old self, sets: @sets, best_sets: @best_sets })
  claim every earned, best in before { @best_sets.get(earned) is some(now) and now >= best }

  @sets.insert(0, outcome)
  @sets.truncate(sets_listed)
  if not outcome.is_spot_on() { return }
  if @best_sets.get(outcome.street) is some(best) and best > outcome.length { return }
  @best_sets[outcome.street] = outcome.length
}

pub fn Progress.forget_mixups(edit self) {
  claim identical(self, Progress { ..old self, recent: [] })

  @recent.clear()
}

// The list had too few of one of the pair, and too many of the other.
spec fn trades(attempt: Attempt, pair: Pair) -> Bool {
  (fell, listed) = (attempt.fell, attempt.listed)
  (is_short(pair.first, fell, listed) and is_short(pair.second, listed, fell))
    or (is_short(pair.second, fell, listed) and is_short(pair.first, listed, fell))
}

pub fn Progress.marks(self) -> List<Mark> {
  // Each handful that's remembered is counted, and counted once.
  claim every kind: Kind {
    marking.fell_count(result, kind) == @recent.sum(attempt => kinds.count_of(attempt.fell, kind))
      and marking.listed_count(result, kind)
        == @recent.sum(attempt => kinds.count_of(attempt.listed, kind))
  }

  // Nobody is told that they confuse a pair, or drilled on it, unless one of their lists shows it.
  claim every pair: Pair {
    if mixups.times_confused(result, pair) > 0 {
      any attempt in @recent { trades(attempt, pair) }
    }
  }

  @recent.flat_map(attempt => attempt.marks())
}
