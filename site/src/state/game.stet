// Which screen the player is on, and the round or the set that they're playing.
import ../rules/answers { Answer }
import ../rules/busking_set { BuskingSet, Finished, Gift, Length }
import ../rules/clips { Clip }
import ../rules/kinds { Kind }
import ../rules/round { Marked, Round }
import ../rules/streets { Street }
import ../rules/timing { passerby_time }
import ../sound/speaker { Speaker }
import ./crowd { Crowd }
import ./playback
import ./player

pub table Screen | label: Str {
  learn          | "Learn"
  count          | "Count"
  mixups         | "Mix-ups"
}

// What the player has begun on Count. It may be waiting there while they're on another screen.
type UnderWay = nothing | round(Round) | set(BuskingSet)

// What the player has in front of them. Count has all but the first.
pub type OnShow =
  | another_screen
  | streets
  | listing(Round)
  | review(Round)
  | summary(Round)
  | set(BuskingSet)

pub var screen = Screen.learn
pub var street = Street.lane
pub var set_length: Length = 3
var under_way = UnderWay.nothing

// The views and the keys get a round or a set only from here, so one that's waiting can't show.
pub live on_show: OnShow = match @under_way {
  _ if @screen != :count => :another_screen
  :nothing => :streets
  :round(playing) => match playing.phase {
    :listening => :listing(playing)
    :looking => :review(playing)
    :finished => :summary(playing)
  }
  :set(playing) => :set(playing)
}

pub live unheard = player.progress.unheard(@street)

// While the player makes a list, the case is empty, with nothing left in it from an earlier clip.
tested claim if @screen == :count
    and @under_way is :round(playing)
    and playing.phase == :listening {
  playback.visible.is_empty()
}

// So it is until they've answered for a set.
tested claim if @under_way is :set(playing) and playing.phase != :looking {
  playback.visible.is_empty() and @screen == :count
}

// A round waits while the player is on another screen, so they can go and check a coin. A set
// waits only once they've looked down.
table UnderWay.can_wait(self) -> Bool {
  :set(playing) => playing.phase == :looking
  else          => true
}

pub fn show(next: Screen) {
  if next == @screen { return }
  @screen = next
  if not @under_way.can_wait() { switch_to(:nothing) }
  playback.clear()
  lay_out_what_fell()
}

// A set's clock never outlasts its set.
fn switch_to(take next: UnderWay) {
  bring_passersby.stop()
  @under_way = next
}

fn lay_out_what_fell() {
  match @on_show {
    :review(playing) => playback.lay_out(playing.real_clip())
    :set(played) => playback.lay_out(played.whole_clip())
    :another_screen | :streets | :listing(_) | :summary(_) => {}
  }
}

pub fn choose(next: Street) {
  @street = next
  switch_to(:nothing)
  playback.clear()
}

pub fn choose_set_length(next: Length) { @set_length = next }

// The steps of a round.

pub fn start() {
  // A street closes again if the saved progress is cleared, even in the middle of a round.
  if not @unheard.is_empty() { return choose(@street) }
  switch_to(:round(Round(@street, Crowd.deal_round(@street, player.marks))))
  toss_handful()
}

pub fn add(kind: Kind) {
  if edit @under_way is :round(playing) { playing.add(kind) }
}

pub fn take_back(place: Int) {
  if edit @under_way is :round(playing) { playing.take_back(place) }
}

pub fn look_down() {
  marked = mark_handful() else return
  :round(playing) = @under_way else panic("a handful has just been marked")
  clips: List<Clip> = if marked.attempt.is_right() {
    [playing.real_clip()]
  } else {
    [playing.real_clip(), playing.version_clip()]
  }

  playback.play(clips, left_in_case: playing.real_clip())

  // Saving comes last. A panic would undo the mark but not the save, and the next look would save
  // the same handful again.
  if playing.is_last() { player.record_score(playing.street, playing.score()) }
  player.record(marked)
}

// The round itself has the mark and not a copy of it, so no handful is handed out to be saved
// twice.
fn mark_handful() -> Marked? {
  claim if result is some(marked) {
    old @under_way is :round(before)
      and before.phase == :listening
      and @under_way is :round(after)
      and after.phase == :looking
      and after.attempts == before.attempts + [marked.attempt]
  } else {
    @under_way == old @under_way
  }

  if edit @under_way is :round(playing) { playing.look_down() } else { none }
}

pub fn move_on() {
  if edit @under_way is :round(playing) { playing.move_on() }
  toss_handful()
}

// A first toss isn't a replay, so it's never slow.
fn toss_handful() {
  :round(playing) = @under_way else return
  if playing.phase == :finished { playback.clear() } else { playback.play([playing.real_clip()]) }
}

pub fn hear_handful() {
  :round(playing) = @under_way else return
  playback.play([playing.real_clip(pace: playback.replay_pace)])
}

pub fn hear_version() {
  :review(playing) = @on_show else return
  playback.play(
    [playing.version_clip(pace: playback.replay_pace)],
    left_in_case: playing.real_clip(),
  )
}

// The steps of a set.

pub fn start_set() {
  if not @unheard.is_empty() { return choose(@street) }
  switch_to(:set(BuskingSet(@street, @set_length, Crowd.deal_set(@street, @set_length))))
  bring_passersby()
}

pub fn set_paused(is_paused: Bool) {
  if edit @under_way is :set(playing) { playing.set_paused(is_paused) }
  if not is_paused { bring_passersby() }
}

// This is the set's clock. It goes on until the set is over, or a passerby is held.
action bring_passersby() {
  skip if running

  while bring_next() is some(clip) {
    // The time runs from before the sound is made, since a fuller handful takes longer to make.
    due = Clock.monotonic() + passerby_time
    playback.play([clip])
    if playback.has_no_sound { note_silence() }
    await sleep(due - Clock.monotonic())

    // A phone halts the sound for a call, and no call to the audio fails.
    halt = Speaker.halted_at_ms()
    if edit @under_way is :set(playing) {
      if halt is some(at_ms) { playing.note_halt(at_ms) }
      playing.see_off()
    }
  }
}

fn bring_next() -> Clip? {
  if edit @under_way is :set(playing) { playing.bring_next() } else { none }
}

fn note_silence() {
  if edit @under_way is :set(playing) { playing.note_silence() }
}

task pause_when_hidden {
  loop {
    await Window.wait_for(["visibilitychange"])
    if not Window.is_visible() { set_paused(true) }
  }
}

pub fn look_down_at_set(answer: Answer) {
  to_keep = answer_set(answer)
  lay_out_what_fell()

  // As in a round, saving comes last, since a panic would undo the answer but not the save.
  finished = take to_keep else return
  player.record_set(finished)
}

// The set itself has the answer and not a copy of it, so it isn't handed out to be saved twice.
fn answer_set(answer: Answer) -> Finished? {
  claim if result is some(finished) {
    old @under_way is :set(before)
      and before.phase == :answering
      and @under_way is :set(after)
      and after.outcome == finished.outcome
  }

  if edit @under_way is :set(playing) { playing.look_down(answer) } else { none }
}

pub fn hear_gift(gift: Gift) {
  :set(played) = @under_way else return
  replay = clips.paced(:passerby(gift.number), playback.replay_pace, gift.drops, gift.drops)
  playback.play([replay], left_in_case: played.whole_clip())
}
