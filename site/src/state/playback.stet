// What's playing, and how far it has got. The pictures follow this clock.
import ../rules/drops { Drop }
import ../rules/kinds { Kind }
import ../rules/tones
import ../sound/speaker { Speaker }

// What a clip is of.
pub type Cue = alone(Kind)

pub data Clip { cue: Cue, drops: List<Drop> }

// This stays after it has been played, so that its coins go on lying in the case.
pub var clip: Clip? = none
pub var ms = 0
pub var has_no_sound = false

// The cue of the clip that's sounding now.
pub live sounding: Cue? = if play.running { @clip?.cue } else { none }

pub action play(clips: List<Clip>) {
  restart if running

  for next in clips {
    @clip = next
    @ms = 0
    @has_no_sound = not Speaker.play(next.drops)
    await follow(tones.silent_ms(next.drops))
  }
}

// The sound goes on in a hidden tab, so this goes by the time and doesn't count frames.
fn follow(end_ms: Int) {
  start = await Window.next_frame()
  while @ms < end_ms {
    now = await Window.next_frame()
    @ms = (now - start).to_int_clamped(0, end_ms)
  }
}
