// The player's progress, which is kept in their browser.
import storage
import ../rules/busking_set { Finished }
import ../rules/clips { Clip }
import ../rules/drops { Drop, Force }
import ../rules/kinds { Kind }
import ../rules/progress { Progress }
import ../rules/round { Marked }
import ../rules/streets { Street }
import ../rules/timing { lone_landing_ms }
import ./playback

live saved = storage.slot("progress", Progress())

pub live progress = @saved.value
pub live marks = @progress.marks()

// This is here because a drop alone changes the progress, once it has landed.
pub fn hear_alone(kind: Kind, force: Force = 80, take left_in_case: Clip? = none) {
  playback.play(
    [Clip(:alone(kind), [Drop { kind, at_ms: lone_landing_ms, force }])],
    left_in_case: left_in_case,
  )
  record_landing(kind)
}

// Whatever stops a drop also replaces its clip. This doesn't follow the picture, since a hidden tab
// has sound but no frames.
action record_landing(kind: Kind) {
  restart if running

  await sleep(Duration.from_ms(lone_landing_ms))
  if playback.has_clip(:alone(kind)) { @saved.change(it => it.hear(kind)) }
}

pub fn record(take marked: Marked) {
  attempt = marked.hand_in()
  @saved.change(it => it.record(attempt))
}

pub fn record_score(street: Street, score: Int) {
  @saved.change(it => it.record_score(street, score))
}

pub fn record_set(take finished: Finished) {
  outcome = finished.hand_in()
  @saved.change(it => it.record_set(outcome))
}

pub fn forget_mixups() { @saved.change(it => it.forget_mixups()) }
