// A round goes through its handfuls in turn. For each, the player makes a list and then looks down.
import json { Json }
import ./clips { Clip }
import ./dealing { Handful }
import ./drops { kinds_of }
import ./kinds { Kind }
import ./marking { Mark }
import ./pace { Pace }
import ./streets { Street }
import ./version

// This leaves room to list a couple more things than any handful has.
pub const longest_list = 8

pub type KindList = List<Kind> where it.size <= longest_list

// A handful that the player has looked down at.
pub data Attempt { fell: KindList, listed: KindList }

pub Attempt is Json

pub fn Attempt.marks(self) -> List<Mark> { marking.compare(@fell, @listed) }

pub fn Attempt.is_right(self) -> Bool { marking.is_all_right(@fell, @listed) }

// A handful that has been marked, and has yet to be saved. Only looking down makes one, and it
// can't be copied or dropped.
pub unique type Marked { pub readonly attempt: Attempt } must finish

pub fn Marked.hand_in(take self) -> Attempt {
  claim result == old @attempt

  Marked { attempt } = take self
  attempt
}

pub type Phase = listening | looking | finished

pub type Round {
  pub readonly street: Street,
  pub readonly place: Size = 0,
  pub readonly phase: Phase = :listening,
  pub readonly listed: KindList = [],
  pub readonly attempts: List<Attempt> = [],
  handfuls: List<Handful>,
}
  claim @place < @handfuls.size

  // Every handful can be listed in full, and a round isn't over until its last one.
  claim every handful in @handfuls { handful.drops.size <= longest_list }
  claim if @phase == :finished { @place == @handfuls.size - 1 }

  // Each handful that the player has looked at is marked once, against what really fell.
  claim @attempts.size == @place + (if @phase == :listening { 0 } else { 1 })
  claim every i in 0..@attempts.size { @attempts[i].fell == kinds_of(@handfuls[i].drops) }

  // Nobody can change their list once they've looked.
  claim if @phase != :listening { @attempts[@place].listed == @listed }

pub fn Round.new(street: Street, take handfuls: List<Handful>) -> Round {
  require handfuls.size > 0
  proved require every handful in handfuls { handful.drops.size <= longest_list }
  claim result.street == street and result.handfuls == handfuls
  claim result.place == 0 and result.phase == :listening and result.listed == []

  Round { street, handfuls }
}

pub fn Round.size(self) -> Size { @handfuls.size }

// The handful that's being counted. This is the only way to get at one before it has been marked.
pub fn Round.real_clip(self, pace: Pace = :usual) -> Clip {
  spec fell = @handfuls[@place].drops
  claim result.audible() == if pace == :usual { fell } else { pace.space(fell, fell) }
  claim if @phase == :listening {
    result.visible() == []
  } else {
    result.visible() == result.audible()
  }

  real = @handfuls[@place].drops
  clips.paced(if @phase == :listening { :unseen } else { :real }, pace, real, real)
}

// Until the player looks down, all that a view can ask of a clip has the same answer for any
// handful.
pub proof fn unseen_handfuls_look_alike(one: Round, other: Round, pace: Pace) {
  require one.phase == :listening and other.phase == :listening
  claim clips.look_alike(one.real_clip(pace: pace), other.real_clip(pace: pace))
  claim clips.look_alike(one.version_clip(pace: pace), other.version_clip(pace: pace))
}

// The player's version borrows the real handful's times and places, so it waits for their look too.
pub fn Round.version_clip(self, pace: Pace = :usual) -> Clip {
  spec fell = @handfuls[@place].drops
  claim if @phase == :listening {
    result.audible() == []
  } else {
    result.audible() == pace.space(version.reenact(fell, @listed), fell)
  }

  if @phase == :listening { return Clip(:yours, []) }
  real = @handfuls[@place].drops
  clips.paced(:yours, pace, version.reenact(real, @listed), real)
}

pub fn Round.is_last(self) -> Bool { @place == @handfuls.size - 1 }

pub fn Round.score(self) -> Int {
  claim result == @attempts.count(attempt => marking.has_same_kinds(attempt.fell, attempt.listed))

  @attempts.count(attempt => attempt.is_right())
}

pub fn Round.add(edit self, kind: Kind) {
  claim if old @phase == :listening and old @listed.size < longest_list {
    @listed == old @listed + [kind] and identical(self, Round { ..old self, listed: @listed })
  } else {
    identical(self, old self)
  }

  if @phase == :listening and @listed.size < longest_list { @listed.push(kind) }
}

pub fn Round.take_back(edit self, place: Int) {
  claim if old @phase == :listening and 0 <= place < old @listed.size {
    @listed == (old @listed)[..place] + (old @listed)[place + 1..]
      and identical(self, Round { ..old self, listed: @listed })
  } else {
    identical(self, old self)
  }

  if @phase == :listening and 0 <= place < @listed.size { _ = @listed.remove(place) }
}

// Returns none if there's no list to mark, or if it has been marked already.
pub fn Round.look_down(edit self) -> Marked? {
  claim (result is not none) == (old @phase == :listening and old @listed.size > 0)
  claim if result is some(marked) {
    @attempts == old @attempts + [marked.attempt]
      and identical(self, Round { ..old self, phase: :looking, attempts: @attempts })
  } else {
    identical(self, old self)
  }

  claim never panics

  if @phase != :listening or @listed.is_empty() { return none }
  attempt = Attempt { fell: kinds_of(@handfuls[@place].drops), listed: @listed }
  @attempts.push(attempt)
  @phase = :looking
  Marked { attempt }
}

pub fn Round.move_on(edit self) {
  spec before = old self
  claim if before.phase != :looking {
    identical(self, before)
  } else if before.place + 1 == before.handfuls.size {
    identical(self, Round { ..before, phase: :finished })
  } else {
    identical(self, Round { ..before, place: before.place + 1, phase: :listening, listed: [] })
  }

  if @phase != :looking { return }
  if @is_last() {
    @phase = :finished
  } else {
    @place += 1
    @phase = :listening
    @listed = []
  }
}
