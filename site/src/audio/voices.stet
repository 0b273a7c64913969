// Every sound in the game, worked out sample by sample. Each voice is made once, at its root pitch,
// and is played faster or slower for other notes.
import math { tau }
import random

pub const sample_rate = 44_100

pub table Voice | root: Int | seconds: F64 {
  stones        | 64        | 0.22
  steps         | 64        | 0.35
  planks        | 64        | 0.3
  coconuts      | 64        | 0.45
  sandal        | 60        | 0.1
  marimba       | 64        | 0.8
  scuff         | 60        | 0.2
  shaker        | 60        | 0.1
  bass_drum     | 60        | 0.5
  hand_drum     | 60        | 0.25
  oud           | 57        | 1.6
  horn          | 45        | 3.0
  cups          | 84        | 0.7
  flute         | 76        | 0.5
  trumpet       | 76        | 0.33
  bell          | 84        | 0.5
  whistle       | 60        | 0.14
  splash        | 60        | 1.8
}

pub fn hertz(pitch: Int) -> F64 { 440.0 * (F64(pitch - 69) / 12.0).exp2() }

// The samples peak at 1, and fade to nothing so that they don't end with a click.
pub fn Voice.samples(self) -> List<F32> {
  size = (@seconds * F64(sample_rate)).to_int_clamped()
  root = hertz(@root)
  wave = if self == :oud { plucked(root, size) } else { struck_or_blown(self, root, size) }
  peak = wave.map(sample => sample.abs()).max() else panic("a voice has no length")
  List.filled_by(size, i => F32(wave[i] / peak * min(1.0, F64(size - 1 - i) * 5.0 / F64(size))))
}

// White noise, split into its low and high parts.
data Noise { dull: F64 = 0.0, bright: F64 = 0.0 }

fn struck_or_blown(voice: Voice, root: F64, size: Int) -> List<F64> {
  var rng = random.new(1), noise = Noise {}, wave = List<F64>()
  for i in 0..size {
    white = rng.float() * 2.0 - 1.0
    noise.dull += 0.18 * (white - noise.dull)
    noise.bright = white - noise.dull
    wave.push(sample_of(voice, root, F64(i) / F64(sample_rate), noise))
  }

  wave
}

fn sample_of(voice: Voice, root: F64, t: F64, noise: Noise) -> F64 {
  match voice {
    // The bounces are quiet and close, so that they're heard as one rattle and not as more steps.
    :stones => clack(root, t, noise)
      + 0.4 * clack(root, t - 6.0 / root, noise)
      + 0.2 * clack(root, t - 11.0 / root, noise)
    // The thump is brief. If it rang on, the note would seem an octave lower, and a right foot
    // would sound like a left.
    :steps => skin(root / 2.0, t, 0.02) + ring(root, t, 0.1) + 1.2 * noise.dull * fade(t, 0.015)
    :planks => ring(root, t, 0.07)
      + 0.6 * ring(root * 2.0, t, 0.04)
      + 0.4 * ring(root * 3.9, t, 0.025)
      + 1.5 * noise.dull * fade(t, 0.02)
    :coconuts => ring(root, t, 0.1)
      + 0.8 * ring(root * 2.0, t, 0.06)
      + 0.45 * ring(root * 4.7, t, 0.012)
      + 0.4 * noise.bright * fade(t, 0.003)
    :sandal =>
      (2.0 * noise.dull + 0.2 * noise.bright) * fade(t, 0.018) + 0.4 * skin(130.0, t, 0.025)
    :marimba =>
      ring(root, t, 0.22) + 0.3 * ring(root * 4.0, t, 0.07) + 0.1 * ring(root * 9.2, t, 0.02)
    :scuff =>
      (noise.dull + 0.1 * noise.bright) * swell(t, 0.02) * fade(t, 0.06) * (1.3 + sine(45.0, t))
    :shaker => noise.bright * swell(t, 0.005) * fade(t, 0.022)
    :bass_drum => skin(62.0, t, 0.15) + 0.3 * skin(124.0, t, 0.07)
    :hand_drum =>
      skin(210.0, t, 0.035) + 0.5 * ring(487.0, t, 0.02) + 0.7 * noise.bright * fade(t, 0.03)
    :horn => (reed(root, t) + reed(root * 1.005, t)) * swell(t, 0.03) * fade(t, 2.5)
    :cups => ring(root, t, 0.2) + 0.6 * ring(root * 2.76, t, 0.1) + 0.3 * ring(root * 5.4, t, 0.05)
    :flute => (
      sine(root, t) + 0.35 * sine(root * 2.0, t) + 0.2 * sine(root * 3.0, t) + 0.3 * noise.dull
    ) * swell(t, 0.02) * fade(t, 0.4)
    :trumpet => reed(root, t) * swell(t, 0.02) * fade(t, 0.25)
    :bell => (ring(root * 2.0, t, 0.1) + 0.6 * ring(root * 3.01, t, 0.07)) * (1.4 + sine(38.0, t))
    :whistle => sine(1300.0 + 3200.0 * t, t) * swell(t, 0.008)
    :splash => (2.5 * noise.dull * fade(t, 0.45) + 0.4 * noise.bright * fade(t, 0.3)) * swell(
      t,
      0.03,
    ) + 0.8 * skin(75.0, t, 0.12)
    :oud => panic("the oud is plucked")
  }
}

fn sine(frequency: F64, t: F64) -> F64 { (tau * frequency * t).sin() }
fn fade(t: F64, seconds: F64) -> F64 { (-t / seconds).exp() }
fn swell(t: F64, seconds: F64) -> F64 { min(1.0, t / seconds) }
fn ring(frequency: F64, t: F64, seconds: F64) -> F64 { sine(frequency, t) * fade(t, seconds) }

// A drum skin starts sharp, and drops to its pitch as it slackens.
fn skin(frequency: F64, t: F64, seconds: F64) -> F64 {
  sine(frequency, t + 0.012 * (1.0 - fade(t, 0.012))) * fade(t, seconds)
}

fn clack(root: F64, t: F64, noise: Noise) -> F64 {
  if t < 0.0 { return 0.0 }
  ring(root, t, 0.05)
    + 0.6 * ring(root * 3.0, t, 0.025)
    + 0.4 * ring(root * 6.3, t, 0.01)
    + 0.7 * noise.bright * fade(t, 0.006)
}

// A sine that bends its own phase grows brassy overtones.
fn reed(frequency: F64, t: F64) -> F64 { (tau * frequency * t + 3.2 * sine(frequency, t)).sin() }

// The Karplus-Strong string: a burst of noise goes round a loop that's one period long, and is
// smoothed each time.
fn plucked(frequency: F64, size: Int) -> List<F64> {
  period = (F64(sample_rate) / frequency).to_int_clamped()
  var rng = random.new(2)
  burst = List.filled_by(period + 1, _ => rng.float())
  mean = burst.sum() / F64(burst.size)
  var wave = burst.map(sample => sample - mean)
  for i in wave.size..size { wave.push(0.496 * (wave[i - period] + wave[i - period - 1])) }
  for i in 1..size { wave[i] = 0.3 * wave[i] + 0.7 * wave[i - 1] }
  wave
}
