import ../rules/kinds { Kind }
import ../rules/tones

test "every note is pitched below every kind" {
  for chord in chords {
    expect Kind.all.all(
      kind => chord.all(note => hertz_of(note) < F64(tones.tones_of(kind)[0].hertz))
    )
  }
}

test "a plucked string is in tune" {
  // A period of the A at 220 Hz is 200.45 samples.
  samples = pluck(hertz_of(57), 1)
  lags = List.filled_by(100, i => 150 + i)
  expect lags.max_by(lag => math.dot(samples[..5000], samples[lag..lag + 5000])) is some(200 | 201)
}

test "the loop can be heard, but is too quiet to make the loudest handful clip" {
  samples = render_loop()
  expect samples.any(sample => sample.abs() > 0.05)
  expect samples.all(sample => sample.abs() < 0.15)
}
