// One set as it's played. Its passersby come in turn, and then the player names the takings and
// looks down. The type's name is longer only because `Set` is Stet's own.
import json { Json }
import ./answers { Answer }
import ./clips { Clip }
import ./dealing { Handful }
import ./drops { Drop, kinds_of }
import ./kinds
import ./spread
import ./streets { Street }
import ./timing { shortest_ring_ms }
import ./tones

// How many passersby a set has.
pub type Length = Int where it == 3 or it == 6 or it == 10

pub const lengths: List<Length> = [3, 6, 10]

// A set that the player has looked down at.
pub data Outcome { street: Street, length: Length, takings: Int, answer: Answer }

pub Outcome is Json

pub fn Outcome.is_spot_on(self) -> Bool { @answer == @takings }

// A set that has yet to be saved. Only looking down makes one, and it can't be copied or dropped.
pub unique type Finished { pub readonly outcome: Outcome } must finish

pub fn Finished.hand_in(take self) -> Outcome {
  claim result == old @outcome

  Finished { outcome } = take self
  outcome
}

// A set stays `between` two passersby only while it's paused.
pub type Phase = between | passing | answering | looking

// `come` is how many passersby have come so far. `is_lost` says that a handful wasn't sounded
// whole, and `is_warned` that the player may be told so.
pub type BuskingSet {
  pub readonly street: Street,
  pub readonly length: Length,
  pub readonly come: Size = 0,
  pub readonly phase: Phase = :between,
  pub readonly is_paused: Bool = false,
  pub readonly is_warned: Bool = false,
  pub readonly outcome: Outcome? = none,
  is_lost: Bool = false,
  handfuls: List<Handful>,
}
  claim @come <= @length and @handfuls.size == @length
  claim if @phase == :between { @come < @length }
  claim if @phase == :passing { @come > 0 }

  // Nobody is asked for the takings before every passerby has come.
  claim if @phase is not (:between | :passing) { @come == @length }

  // No warning is false, and a set is never thrown away without one.
  claim if @is_warned { @is_lost }
  claim if @phase == :looking { @is_warned == @is_lost }

  // The takings are known only once the player has looked, and are the exact sum of what fell.
  claim (@outcome is not none) == (@phase == :looking)
  claim if @outcome is some(known) {
    known.street == @street
      and known.length == @length
      and known.takings == kinds.worth_in_piles(kinds_of(drops_in(@handfuls)))
  }

fn drops_in(handfuls: [Handful]) -> List<Drop> { handfuls.flat_map(handful => handful.drops) }

pub fn BuskingSet.new(street: Street, length: Length, take handfuls: List<Handful>) -> BuskingSet {
  require handfuls.size == length
  claim result.street == street and result.handfuls == handfuls
  claim result.come == 0 and result.phase == :between and not result.is_paused
  claim not result.is_lost

  BuskingSet { street, length, handfuls }
}

// Brings on the next passerby, if one is due. Before the look down, this is the only way to get at
// a handful, so each is given out once, whole and in order.
pub fn BuskingSet.bring_next(edit self) -> Clip? {
  spec before = old self
  claim (result is not none) == (before.phase == :between and not before.is_paused)
  claim if result is some(clip) {
    clip.audible() == before.handfuls[before.come].drops
      and identical(self, BuskingSet { ..before, come: before.come + 1, phase: :passing })
  } else {
    identical(self, before)
  }

  // To a view, it's just like a handful of nothing.
  claim if result is some(clip) { clips.look_alike(clip, Clip(:unseen, [])) }

  if @phase != :between or @is_paused { return none }
  @come += 1
  @phase = :passing
  Clip(:unseen, @handfuls[@come - 1].drops)
}

// The present passerby's time is up. A pause holds only a passerby, and not the question.
pub fn BuskingSet.see_off(edit self) {
  claim identical(self, BuskingSet { ..old self, phase: @phase })
  claim if old @phase == :passing {
    @phase == (if @come == @length { Phase.answering } else { Phase.between })
  } else {
    @phase == old @phase
  }

  if @phase == :passing {
    @phase = if @come < @length { :between } else { :answering }
  }
}

pub fn BuskingSet.set_paused(edit self, is_paused: Bool) {
  claim identical(self, BuskingSet { ..old self, is_paused })

  @is_paused = is_paused
}

pub fn BuskingSet.note_silence(edit self) {
  claim identical(self, BuskingSet { ..old self, is_lost: true, is_warned: true })

  @is_lost = true
  @is_warned = true
}

// The present passerby's sound was halted this far in, and hasn't come back. Whether that cut their
// handful short may tell a Sol from a Pip, and then the warning waits for the look down.
pub fn BuskingSet.note_halt(edit self, at_ms: Int) {
  require @phase == :passing
  spec ring_ms = tones.silent_ms(old @handfuls[@come - 1].drops)
  claim identical(self, BuskingSet { ..old self, is_lost: @is_lost, is_warned: @is_warned })
  claim @is_lost == (old @is_lost or at_ms < ring_ms)

  // What the player is told doesn't depend on what fell.
  claim if ring_ms >= shortest_ring_ms {
    @is_warned == (old @is_warned or at_ms < shortest_ring_ms)
  }

  if at_ms >= tones.silent_ms(@handfuls[@come - 1].drops) { return }
  @is_lost = true
  if at_ms < shortest_ring_ms { @is_warned = true }
}

// An answer counts only when it's asked for, and is then final. Returns the set if it's to be kept.
pub fn BuskingSet.look_down(edit self, answer: Answer) -> Finished? {
  claim (result is not none) == (old @phase == :answering and not @is_lost)
  claim if result is some(finished) { @outcome == finished.outcome }
  claim if old @phase == :answering {
    @outcome?.answer == answer and identical(self, BuskingSet {
      ..old self,
      phase: :looking,
      outcome: @outcome,
      is_warned: @is_lost,
    })
  } else {
    identical(self, old self)
  }

  if @phase != :answering { return none }
  takings = kinds.total(kinds_of(drops_in(@handfuls)))
  outcome = Outcome { street: @street, length: @length, takings, answer }
  @outcome = outcome
  @phase = :looking
  @is_warned = @is_lost
  if @is_lost { none } else { Finished { outcome } }
}

// Everything that fell, to lie in the case.
pub fn BuskingSet.whole_clip(self) -> Clip {
  claim if @outcome is some(known) {
    kinds_of(result.visible()) == kinds_of(drops_in(@handfuls))
      and kinds.worth_in_piles(kinds_of(result.visible())) == known.takings
  } else {
    result.audible() == []
  }

  Clip(:whole_set, if @phase == :looking { spread.in_rows(drops_in(@handfuls)) } else { [] })
}

// What one passerby tossed. `so_far` is the takings up to and including theirs.
pub data Gift { number: Int, drops: List<Drop>, pips: Int, so_far: Int }

pub fn BuskingSet.gifts(self) -> List<Gift> {
  claim result.size == if @phase == :looking { @length } else { 0 }
  claim every i in 0..result.size {
    result[i].number == i + 1
      and result[i].drops == @handfuls[i].drops
      and result[i].pips == kinds.worth_in_piles(kinds_of(@handfuls[i].drops))
      and result[i].so_far == kinds.worth_in_piles(kinds_of(drops_in(@handfuls[..i + 1])))
  }

  // The rows never end on a figure that disagrees with the verdict.
  claim if @outcome is some(known) { result[result.size - 1].so_far == known.takings }

  if @phase != :looking { return [] }
  List.filled_by(@handfuls.size, i => Gift {
    number: i + 1,
    drops: @handfuls[i].drops,
    pips: kinds.total(kinds_of(@handfuls[i].drops)),
    so_far: kinds.total(kinds_of(drops_in(@handfuls[..i + 1]))),
  })
}
