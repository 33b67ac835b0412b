// Which screen the player is on, and the round that they're playing.
import ../rules/clips { Clip }
import ../rules/kinds { Kind }
import ../rules/performance { Performance }
import ../rules/round { Marked, Round }
import ../rules/streets { Street }
import ./crowd { Crowd }
import ./playback
import ./player
import ./sets

pub table Screen | label: Str {
  learn          | "Learn"
  count          | "Count"
  mixups         | "Mix-ups"
}

pub var screen = Screen.learn
pub var street = Street.lane
pub var current: Round? = none

// The round, while its latest handful is being looked at.
pub live reviewed: Round? = if @screen == :count and @current?.phase is some(:looking) {
  @current
} else {
  none
}

// The set, unless it's waiting while the player is on another screen.
pub live shown_set: Performance? = if @screen == :count { sets.current } else { none }

pub live unheard = player.progress.unheard(@street)

// While the player makes a list, the case is empty, with nothing left in it from an earlier clip.
tested claim if @screen == :count and @current?.phase is some(:listening) {
  playback.visible.is_empty()
}

// So it is until they've answered for a set.
tested claim if sets.current is some(playing) and playing.phase != :looking {
  playback.visible.is_empty() and @screen == :count and @current is none
}

// A round waits while the player is on another screen, so they can go and check a coin. A set
// waits only once they've looked down.
pub fn show(next: Screen) {
  if next == @screen { return }
  @screen = next
  playback.clear()
  if @reviewed is some(playing) { playback.lay_out(playing.real_clip()) }
  if sets.current?.phase is not some(:looking) { sets.end() }
  if next == :count { sets.lay_out() }
}

pub fn choose(next: Street) {
  @street = next
  @current = none
  sets.end()
  playback.clear()
}

pub fn start() {
  // A street closes again if the saved progress is cleared, even in the middle of a round.
  if not @unheard.is_empty() { return choose(@street) }
  @current = Round(@street, Crowd.deal_round(@street, player.marks))
  toss_handful()
}

pub fn start_set() {
  if @unheard.is_empty() { sets.start(@street) } else { choose(@street) }
}

pub fn add(kind: Kind) {
  if edit @current is some(playing) { playing.add(kind) }
}

pub fn take_back(place: Int) {
  if edit @current is some(playing) { playing.take_back(place) }
}

pub fn look_down() {
  marked = mark_current() else return
  playing = @current else panic("a handful has just been marked")
  clips: List<Clip> = if marked.attempt.is_right() {
    [playing.real_clip()]
  } else {
    [playing.real_clip(), playing.version_clip()]
  }

  playback.play(clips, left_in_case: playing.real_clip())

  // Saving comes last. A panic would undo the mark but not the save, and the next look would save
  // the same handful again.
  if playing.is_last() { player.record_score(playing.street, playing.score()) }
  player.record(marked)
}

// The round itself has the mark and not a copy of it, so no handful is handed out to be saved
// twice.
fn mark_current() -> Marked? {
  claim if result is some(marked) {
    old @current is some(before)
      and before.phase == :listening
      and @current is some(after)
      and after.phase == :looking
      and after.attempts == before.attempts + [marked.attempt]
  } else {
    @current == old @current
  }

  if edit @current is some(playing) { playing.look_down() } else { none }
}

pub fn move_on() {
  if edit @current is some(playing) { playing.move_on() }
  toss_handful()
}

// A first toss isn't a replay, so it's never slow.
fn toss_handful() {
  playing = @current else return
  if playing.phase == :finished { playback.clear() } else { playback.play([playing.real_clip()]) }
}

pub fn hear_handful() {
  playing = @current else return
  playback.play([playing.real_clip(pace: playback.replay_pace)])
}

pub fn hear_version() {
  playing = @reviewed else return
  playback.play(
    [playing.version_clip(pace: playback.replay_pace)],
    left_in_case: playing.real_clip(),
  )
}
