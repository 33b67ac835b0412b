// Turns drops into samples. It uses no recording and nothing of the browser's, so tests can
// measure what it makes.
import math { tau }
import random
import ../rules/drops { Drop }
import ../rules/rattle { Strike }
import ../rules/tones { Partial }

pub const sample_rate = 44_100

// Beside its long ring, each strike gives a tone a short flash, so that a bounce can be heard
// through the ring of the landing.
const flash_level = 1.1
const flash_fade_ms = 11

// Two tones that are closer than this are heard as one that shimmers.
const widest_beat_hertz = 20

const tick_level = 0.22
const tick_ms = 5

const master_level = 0.34

pub data Stereo { left: List<F32>, right: List<F32> }

pub fn render(handful: [Drop]) -> Stereo {
  size = samples_in(tones.silent_ms(handful))
  var left = List.filled(size, 0.0), right = List.filled(size, 0.0)
  for drop in handful {
    // A coin sounds from the side that it lands on, and is as loud wherever that is.
    angle = (1.0 + F64(drop.across) / 200.0) * tau / 8.0
    (to_left, to_right) = (angle.cos(), angle.sin())
    for i, sample in render_drop(drop, head_start(drop, handful)) {
      left[i] += sample * to_left
      right[i] += sample * to_right
    }
  }

  level = safe_level(max(peak(left), peak(right)))
  Stereo { left: left.map(it => F32(it * level)), right: right.map(it => F32(it * level)) }
}

// A loud handful is turned down as a whole, since clipping it would add tones that no coin has.
fn safe_level(loudest: F64) -> F64 { min(master_level, 0.85 / max(loudest, 1.0)) }

fn peak(samples: [F64]) -> F64 {
  var loudest = 0.0
  for sample in samples { loudest = max(loudest, sample.abs()) }
  loudest
}

// How many samples before this drop the first of its kind lands.
fn head_start(drop: Drop, handful: [Drop]) -> Int {
  landings = handful.filter(other => other.kind == drop.kind).map(other => other.at_ms)
  samples_in(drop.at_ms) - samples_in(landings.min() else panic("a drop is in its own handful"))
}

fn render_drop(drop: Drop, head_start_size: Int) -> List<F64> {
  var samples = List.filled(samples_in(tones.silent_ms([drop])), 0.0)
  add_score(edit samples, tones.partials(drop), rattle.strikes(drop), head_start_size)
  fade_out(edit samples)
  samples
}

// A kind's tones all start at its first landing, and each later drop joins them where they've got
// to. So coins of one kind ring in step, and can only add to each other.
fn add_score(edit samples: [F64], partials: [Partial], strikes: [Strike], head_start_size: Int) {
  lowest = partials[0].hertz
  for partial in partials {
    phase = turn_each_sample(partial.hertz) * F64(head_start_size)

    // A later Moon may land while its two close tones are opposed, and would then be no louder than
    // its bounces. So its flashes are turned back to a beat that starts at its own landing.
    beat = if partial.hertz - lowest < widest_beat_hertz { partial.hertz - lowest } else { 0 }
    add_partial(edit samples, partial, phase, -turn_each_sample(beat) * F64(head_start_size))
  }

  for strike in strikes { add_tick(edit samples, strike) }
}

// One unbroken sine runs under all the strikes, which only change how loud it is. So no rhythm of
// bounces can cancel a tone or shift it. It's at `phase` as the drop lands, and the flashes are
// `flash_lead` ahead of it.
fn add_partial(edit samples: [F64], partial: Partial, phase: F64, flash_lead: F64) {
  step = turn_each_sample(partial.hertz)
  (turn_cos, turn_sin) = (step.cos(), step.sin())
  (lead_cos, lead_sin) = (flash_lead.cos(), flash_lead.sin())
  (ring_kept, flash_kept) =
    (kept_each_sample(partial.fade_ms), kept_each_sample(min(flash_fade_ms, partial.fade_ms)))

  // Turning a point round a circle is much cheaper than a call of sin for each sample.
  var x = phase.cos(), y = phase.sin(), ring = 0.0, flash = 0.0
  for i, pulse in partial.pulses {
    loudness = F64(pulse.loudness) / F64(tones.full_loudness)
    ring = ring.hypot(loudness)
    flash += loudness * flash_level

    end = partial.pulses.get(i + 1).map(next => samples_in(next.at_ms)) else samples.size
    for at in samples_in(pulse.at_ms)..end {
      samples[at] += ring * y + flash * (x * lead_sin + y * lead_cos)
      (x, y) = (x * turn_cos - y * turn_sin, x * turn_sin + y * turn_cos)
      ring *= ring_kept
      flash *= flash_kept
    }
  }
}

// The touch itself is a short burst of noise, which is alike for all kinds.
fn add_tick(edit samples: [F64], strike: Strike) {
  var noise = random.new(strike.strength)
  level = tick_level * F64(strike.strength) / F64(rattle.full_strength)
  (start, size) = (samples_in(strike.at_ms), samples_in(tick_ms))
  for i in 0..size {
    samples[start + i] += level * (noise.float() * 2.0 - 1.0) * (1.0 - F64(i) / F64(size)).powi(2)
  }
}

// A ring that was cut off would end in a click, which could pass for a button.
fn fade_out(edit samples: [F64]) {
  size = min(samples.size, samples_in(90))
  for i in 0..size { samples[samples.size - 1 - i] *= F64(i) / F64(size) }
}

fn turn_each_sample(hertz: Int) -> F64 { tau * F64(hertz) / F64(sample_rate) }

fn kept_each_sample(fade_ms: Int) -> F64 { (-1.0 / F64(samples_in(fade_ms))).exp() }

fn samples_in(ms: Int) -> Int { ms * sample_rate / 1000 }
