// A clip is something to play. Its drops are private, so that a picture can only get those that the
// player is allowed to see.
import ./drops { Drop }
import ./kinds { Kind }
import ./mixups { Pair }
import ./pace { Pace }
import ./timing { slow_unseen_ms, unseen_ms }
import ./tones

// What a clip is of. A handful is `unseen` until the player looks down, and `real` after that, or
// in a set the `passerby` with that number.
pub type Cue =
  | welcome
  | alone(Kind)
  | pair(Pair)
  | unseen
  | real
  | yours
  | whole_set
  | passerby(Int)

pub type Clip { pub readonly cue: Cue, pub readonly pace: Pace = :usual, drops: List<Drop> }

pub fn Clip.new(cue: Cue, take drops: List<Drop>) -> Clip { Clip { cue, drops } }

// The `real` handful, or a version of it, at this pace.
pub fn paced(cue: Cue, pace: Pace, drops: [Drop], real: [Drop]) -> Clip {
  Clip { cue, pace, drops: pace.space(drops, real) }
}

pub fn Clip.visible(self) -> List<Drop> {
  claim if @cue == :unseen { result == [] } else { result == @drops }

  if @cue is :unseen { [] } else { @drops }
}

// These are for the speaker alone, as a claim in app.stet says.
pub fn Clip.audible(self) -> List<Drop> { @drops }

// How long the page shows it as playing. The sound isn't cut off if it rings for longer.
pub fn Clip.length_ms(self) -> Int {
  if @cue is not :unseen { return tones.silent_ms(@drops) }
  if @pace == :slow { slow_unseen_ms } else { unseen_ms }
}

// This has everything that a view can learn about a clip, so any new method belongs here too.
pub spec fn look_alike(one: Clip, other: Clip) -> Bool {
  one.cue == other.cue
    and one.pace == other.pace
    and one.visible() == other.visible()
    and one.length_ms() == other.length_ms()
}
