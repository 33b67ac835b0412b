// The tones that each kind rings with, and the score that the synthesizer plays for a drop.
import ./drops { Drop }
import ./kinds { Kind }
import ./rattle

// `level` is in hundredths, and in `fade_ms` a tone falls to about a third of its loudness.
pub data Tone { hertz: Int, level: Int, fade_ms: Int }

fn tone(hertz: Int, level: Int, fade_ms: Int) -> Tone { Tone { hertz, level, fade_ms } }

// The lowest tone is first. Like a real disc's, the others aren't whole multiples of it. The Moon
// has two that are so close that they beat.
pub table tones_of(kind: Kind) -> List<Tone> {
  :pip    => [tone(3520, 46, 110), tone(5980, 28, 80), tone(8350, 16, 50)]
  :clover => [tone(2490, 48, 210), tone(4310, 28, 150), tone(6810, 16, 90)]
  :tern   => [tone(1810, 46, 260), tone(3130, 32, 200), tone(7080, 18, 110)]
  :moon   => [tone(1320, 34, 480), tone(1327, 22, 480), tone(3560, 24, 330), tone(5430, 14, 200)]
  :anchor => [tone(880, 46, 170), tone(1530, 32, 150), tone(2110, 24, 110), tone(4650, 14, 60)]
  :sol    => [tone(587, 50, 620), tone(1420, 28, 460), tone(2770, 18, 330), tone(4980, 10, 190)]
  :button => [tone(720, 52, 9), tone(1170, 42, 7), tone(2340, 26, 4)]
  :washer => [tone(1080, 30, 42), tone(2630, 32, 50), tone(2890, 28, 44), tone(6200, 16, 26)]
}

claim every kind: Kind {
  every other in tones_of(kind) { tones_of(kind)[0].hertz <= other.hertz }
}

// Any two kinds' lowest tones are about three semitones apart at least.
claim every a: Kind {
  every b: Kind {
    a == b
      or tones_of(a)[0].hertz * 100 >= tones_of(b)[0].hertz * 118
      or tones_of(b)[0].hertz * 100 >= tones_of(a)[0].hertz * 118
  }
}

// The loudness of a tone at level 100 in the hardest landing.
pub const full_loudness = rattle.full_strength * 100

pub data Pulse { at_ms: Int, loudness: Int }

// One tone of one drop, and each time that it's set ringing.
pub data Partial { hertz: Int, fade_ms: Int, pulses: List<Pulse> }

pub fn partials(drop: Drop) -> List<Partial> {
  spec tones = tones_of(drop.kind)
  spec strikes = rattle.strikes(drop)

  // The pitches, and how long they ring, depend on the kind alone.
  claim result.size == tones.size
  claim every t in 0..tones.size {
    result[t].hertz == tones[t].hertz and result[t].fade_ms == tones[t].fade_ms
  }

  // Every strike sounds every tone, and always in the same balance.
  claim every t in 0..tones.size {
    result[t].pulses.size == strikes.size and every s in 0..strikes.size {
      result[t].pulses[s].at_ms == strikes[s].at_ms
        and result[t].pulses[s].loudness == tones[t].level * strikes[s].strength
    }
  }

  // However gently it lands, no tone drops out.
  claim every partial in result {
    every pulse in partial.pulses { pulse.loudness > 0 }
  }

  touches = rattle.strikes(drop)
  tones_of(drop.kind).map(tone => Partial {
    hertz: tone.hertz,
    fade_ms: tone.fade_ms,
    pulses: touches.map(strike => Pulse {
      at_ms: strike.at_ms,
      loudness: tone.level * strike.strength,
    }),
  })
}

// When the last of these drops has rung out.
pub fn silent_ms(handful: [Drop]) -> Int {
  handful.map(drop => rattle.rest_ms(drop) + 100 + 3 * tones_of(drop.kind)[0].fade_ms).max() else 0
}
