// What's playing, and how far it has got. The pictures follow this clock.
import ../rules/clips { Clip, Cue }
import ../rules/drops { Drop }
import ../rules/kinds { Kind }
import ../rules/mixups { Pair }
import ../rules/pace { Pace }
import ../rules/timing { lone_landing_ms }
import ../sound/speaker { Speaker }

// The page opens with one of each coin lying in the case.
const welcome = Clip(:welcome, Kind.all.filter(kind => kind.is_coin()).map(kind => Drop {
  kind,
  at_ms: 200 + 550 * Int(kind),
  across: -80 + 32 * Int(kind),
  depth: if Int(kind) % 2 == 0 { 35 } else { -45 },
}))

// This stays after it has been played, so that its coins go on lying in the case.
pub var clip: Clip? = welcome
pub var ms = welcome.length_ms()
pub var has_no_sound = false
pub var is_guitar_on = false

// This is for the next replay. A clip that's playing has a pace of its own.
pub var replay_pace = Pace.usual

pub live visible: List<Drop> = @clip?.visible() else []
pub live playing_pace = if play.running and @clip is some(shown) { shown.pace } else { Pace.usual }

// The cue is unwrapped first because, in a page built by Stet 56, `some(:real) == some(:yours)`
// can come out true.
pub fn has_clip(cue: Cue) -> Bool { @clip is some(shown) and shown.cue == cue }

pub fn is_playing(cue: Cue) -> Bool { play.running and has_clip(cue) }

pub fn set_guitar(is_on: Bool) {
  @is_guitar_on = is_on
  is_heard = Speaker.set_guitar(is_on)
  if is_on { @has_no_sound = not is_heard }
}

pub fn set_slow_replays(is_on: Bool) {
  @replay_pace = if is_on { :slow } else { :usual }
}

pub fn clear() {
  play.stop()
  Speaker.stop()
  @clip = none
}

// Puts a clip's coins in the case without a sound. The clock is set a second past its end, since a
// landing's ripple can outlast a short ring.
pub fn lay_out(still: Clip) {
  @clip = still
  @ms = still.length_ms() + 1000
}

// Once they have all played, `left_in_case` takes the place of the last.
pub action play(clips: List<Clip>, left_in_case: Clip? = none) {
  restart if running

  for next in clips {
    @clip = next
    @ms = 0
    @has_no_sound = not send_to_speaker(next)
    await follow(next.length_ms())
  }

  if left_in_case is some(still) { lay_out(still) }
}

fn send_to_speaker(next: Clip) -> Bool { Speaker.play(next.audible()) }

// The sound goes on in a hidden tab, so this goes by the time and doesn't count frames.
fn follow(end_ms: Int) {
  start = await Window.next_frame()
  while @ms < end_ms {
    now = await Window.next_frame()
    @ms = (now - start).to_int_clamped(0, end_ms)
  }
}

pub fn hear_pair(pair: Pair, take left_in_case: Clip? = none) {
  first = Drop { kind: pair.first, at_ms: lone_landing_ms, across: -35 }
  second = Drop { kind: pair.second, at_ms: 1600, across: 35 }
  play([Clip(:pair(pair), [first, second])], left_in_case: left_in_case)
}
