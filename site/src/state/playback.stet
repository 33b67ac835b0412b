// What's playing, and how far it has got. The pictures follow this clock.
import ../rules/drops { Drop }
import ../rules/kinds { Kind }
import ../rules/mixups { Pair }
import ../rules/tones
import ../sound/speaker { Speaker }

// What a clip is of. A handful is `unseen` until the player looks down, and `real` after that.
pub type Cue = welcome | alone(Kind) | pair(Pair) | unseen | real | yours

pub data Clip { cue: Cue, drops: List<Drop> }

// The page opens with one of each coin lying in the case.
const welcome = Clip {
  cue: :welcome,
  drops: Kind.all.filter(kind => kind.is_coin()).map(kind => Drop {
    kind,
    at_ms: 200 + 550 * Int(kind),
    across: -80 + 32 * Int(kind),
    depth: if Int(kind) % 2 == 0 { 35 } else { -45 },
  }),
}

// This stays after it has been played, so that its coins go on lying in the case.
pub var clip: Clip? = welcome
pub var ms = tones.silent_ms(welcome.drops)
pub var has_no_sound = false
pub var is_guitar_on = false

// The pictures draw only these, so none of them can give away a handful that's still to be listed.
pub live visible: List<Drop> = if @clip is some(shown) and shown.cue != :unseen {
  shown.drops
} else {
  []
}

// The cue is unwrapped first because, in a page built by Stet 56, `some(:real) == some(:yours)`
// can come out true.
pub fn is_playing(cue: Cue) -> Bool { play.running and @clip is some(shown) and shown.cue == cue }

pub fn set_guitar(is_on: Bool) {
  @is_guitar_on = is_on
  Speaker.set_guitar(is_on)
}

pub fn clear() {
  play.stop()
  Speaker.stop()
  @clip = none
}

// Puts a clip's coins in the case without a sound.
pub fn lay_out(still: Clip) {
  @clip = still
  @ms = tones.silent_ms(still.drops)
}

pub action play(clips: List<Clip>) {
  restart if running

  for next in clips {
    @clip = next
    @ms = 0
    @has_no_sound = not Speaker.play(next.drops)
    await follow(tones.silent_ms(next.drops))
  }
}

// The sound goes on in a hidden tab, so this goes by the time and doesn't count frames.
fn follow(end_ms: Int) {
  start = await Window.next_frame()
  while @ms < end_ms {
    now = await Window.next_frame()
    @ms = (now - start).to_int_clamped(0, end_ms)
  }
}
