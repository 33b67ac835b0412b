// The set that's being played, and the clock that brings on its passersby.
import ../rules/answers { Answer }
import ../rules/clips { Clip }
import ../rules/performance { Finished, Gift, Length, Performance, passerby_time }
import ../rules/streets { Street }
import ../sound/speaker { Speaker }
import ./crowd { Crowd }
import ./playback
import ./player

pub var length: Length = 3
pub var current: Performance? = none

pub fn choose_length(next: Length) { @length = next }

pub fn start(street: Street) {
  end()
  @current = Performance(street, @length, Crowd.deal_set(street, @length))
  bring_passersby()
}

pub fn end() {
  bring_passersby.stop()
  @current = none
}

pub fn set_paused(is_paused: Bool) {
  if edit @current is some(playing) { playing.set_paused(is_paused) }
  if not is_paused { bring_passersby() }
}

// This goes on until the set is over, or a passerby is held.
action bring_passersby() {
  skip if running

  while bring_next() is some(clip) {
    // The time runs from before the sound is made, since a fuller handful takes longer to make.
    due = Clock.monotonic() + passerby_time
    playback.play([clip])
    if playback.has_no_sound { note_silence() }
    await sleep(due - Clock.monotonic())

    // A phone halts the sound for a call, and no call to the audio fails.
    halt = Speaker.halted_at_ms()
    if edit @current is some(playing) {
      if halt is some(at_ms) { playing.note_halt(at_ms) }
      playing.see_off()
    }
  }
}

fn bring_next() -> Clip? {
  if edit @current is some(playing) { playing.bring_next() } else { none }
}

fn note_silence() {
  if edit @current is some(playing) { playing.note_silence() }
}

task pause_when_hidden {
  loop {
    await Window.wait_for(["visibilitychange"])
    if not Window.is_visible() { set_paused(true) }
  }
}

pub fn look_down(answer: Answer) {
  to_keep = answer_current(answer)
  lay_out()

  // As in a round, saving comes last, since a panic would undo the answer but not the save.
  finished = take to_keep else return
  player.record_set(finished)
}

// The set itself has the answer and not a copy of it, so it isn't handed out to be saved twice.
fn answer_current(answer: Answer) -> Finished? {
  claim if result is some(finished) {
    old @current is some(before)
      and before.phase == :answering
      and @current is some(after)
      and after.outcome == finished.outcome
  }

  if edit @current is some(playing) { playing.look_down(answer) } else { none }
}

pub fn lay_out() {
  if @current is some(played) { playback.lay_out(played.whole_clip()) }
}

pub fn hear_again(gift: Gift) {
  played = @current else return
  replay = clips.paced(:passerby(gift.number), playback.replay_pace, gift.drops, gift.drops)
  playback.play([replay], left_in_case: played.whole_clip())
}
