// The busker's own playing, which is a loop of fingerpicked chords. Every note is pitched below
// every coin, so it distracts without hiding them.
import math
import random
import ./synth { sample_rate }

// A minor, F, C and G, from the bass up. The numbers are MIDI's, in which 69 is the A at 440 Hz.
const chords = [
  [45, 52, 57, 60, 64],
  [41, 53, 57, 60, 65],
  [48, 52, 55, 60, 64],
  [43, 50, 55, 59, 67],
]

// The order in which a chord's notes are picked.
const picking = [0, 2, 3, 4, 1, 3, 2, 4]

const beat_size = sample_rate * 3 / 10
const note_size = sample_rate * 2
const level = 0.075

pub fn render_loop() -> List<F32> {
  notes = chords.flat_map(chord => picking.map(string => chord[string]))
  var samples = List.filled(notes.size * beat_size, 0.0)
  for beat, note in notes {
    accent = if beat % 4 == 0 { 1.0 } else { 0.6 }

    // The last notes ring on into the start, so that the loop has no seam.
    for i, sample in pluck(hertz_of(note), seed: beat) {
      samples[(beat * beat_size + i) % samples.size] += level * accent * sample
    }
  }

  samples.map(sample => F32(sample))
}

fn hertz_of(note: Int) -> F64 { 440.0 * (F64(note - 69) / 12.0).exp2() }

// This is Karplus and Strong's string. Noise goes round a loop, and is smoothed on each trip.
fn pluck(hertz: F64, seed: Int) -> List<F64> {
  period = (F64(sample_rate) / hertz - 0.5).round().to_int() else panic("a note has a pitch")
  var samples = soft_noise(period + 1, seed)
  for i in samples.size..note_size {
    samples.push(0.497 * (samples[i - period] + samples[i - period - 1]))
  }

  for i, edit sample in samples { sample *= 1.0 - F64(i) / F64(note_size) }
  samples
}

// A fingertip gives a string few high tones. The noise is centered, or each note would thump.
fn soft_noise(size: Int, seed: Int) -> List<F64> {
  var rng = random.new(seed), noise = List<F64>(), smoothed = 0.0
  for _ in 0..size {
    smoothed = 0.93 * smoothed + 0.3 * (rng.float() * 2.0 - 1.0)
    noise.push(smoothed)
  }

  mean = math.sum(noise) / F64(size)
  noise.map(sample => sample - mean)
}
