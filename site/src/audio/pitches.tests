// Finds a voice's pitch from its samples alone, for tests that mustn't take its root on trust.
import ./voices { Voice, hertz, sample_rate }

// An ear goes by how soon a wave repeats, so an undertone pulls the whole note down to its level.
pub fn pitch_heard(voice: Voice) -> Int {
  samples = voice.samples()
  pitches = List.filled_by(48, i => 40 + i)
  var best = pitches.max_by(pitch => likeness(samples, pitch)) else panic("there are no pitches")

  // Any wave also repeats after two of its periods, which isn't a lower note.
  while likeness(samples, best + 12) > 0.8 * likeness(samples, best) { best += 12 }
  best
}

// How like itself the first tenth of a second is, one period later.
fn likeness(samples: [F32], pitch: Int) -> F64 {
  period = (F64(sample_rate) / hertz(pitch)).round().to_int_clamped()
  var total = 0.0
  for i in 0..sample_rate / 10 { total += F64(samples[i]) * F64(samples[i + period]) }
  total
}
