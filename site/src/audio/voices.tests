import ./pitches { pitch_heard }

// How much of one frequency there is in a sound's first fifth of a second.
fn strength(samples: [F32], frequency: F64) -> F64 {
  var across = 0.0, up = 0.0
  for i, sample in samples[..sample_rate / 5] {
    angle = tau * frequency * F64(i) / F64(sample_rate)
    across += F64(sample) * angle.cos()
    up += F64(sample) * angle.sin()
  }

  across.hypot(up)
}

expect hertz(69) == 440.0 and hertz(57) == 220.0

test "every voice fills its range, and ends in silence" {
  for voice in Voice.all {
    samples = voice.samples()
    expect samples.all(sample => sample.abs() <= 1.0) and samples.any(sample => sample.abs() > 0.9)
    expect samples.last() == 0.0
  }
}

test "whatever the cart hits is loud within 5 ms, so that it marks a moment" {
  samples = each(Voice.stones, Voice.steps, Voice.planks, Voice.coconuts).samples()
  expect samples[..sample_rate / 200].any(sample => sample.abs() > 0.7)
}

test "the tuned voices are in tune" {
  voice =
    each(Voice.stones, :steps, :planks, :coconuts, :marimba, :oud, :horn, :flute, :cups, :trumpet)
  samples = voice.samples()
  for semitones in [-1, 1] {
    expect strength(samples, hertz(voice.root))
      > 2.0 * strength(samples, hertz(voice.root + semitones))
  }
}

test "whatever the cart hits is heard in its written octave, since pitch tells the feet apart" {
  voice = each(Voice.stones, :steps, :planks, :coconuts, :marimba)
  expect pitch_heard(voice) == voice.root
}
