// Measures notes from their samples, since a note's volume says little of how loud it is: a horn
// holds its level, and a knock dies away. It leaves out the walls' echo and the limiter.
import math { tau }
import ./note { Note }
import ./voices { Voice, hertz, sample_rate }

const window_ms = 100

// The filters run for this long first, to settle.
const lead_in_ms = 20

pub type Meter { sounds: List<List<F32>>, known: Map<List<Note>, F64> = Map() }

pub fn Meter.new() -> Meter { Meter { sounds: Voice.all.map(voice => voice.samples()) } }

// The two channels added, from 150 Hz to 2 kHz, over the 100 ms that start at `time`.
pub fn Meter.decibels(edit self, notes: [Note], time: Int) -> F64 {
  sounding = notes.map(note => Note { ..note, at: note.at - time }).filter(note => {
    note.at < window_ms and F64(note.at) + 1000.0 * note.voice.seconds / speed(note) > 0.0
  })

  if @known.get(sounding) is some(level) { return level }
  var wave = List.filled(samples_in(lead_in_ms + window_ms), 0.0)
  for note in sounding { mix_in(edit wave, note, @sounds[Int(note.voice)]) }
  cut_off(edit wave, :below, 150.0)
  cut_off(edit wave, :above, 2000.0)
  level = 10.0 * wave[samples_in(lead_in_ms)..].sum(sample => sample * sample).log10()
  @known[sounding] = level
  level
}

fn samples_in(ms: Int) -> Int { ms * sample_rate / 1000 }
fn speed(note: Note) -> F64 { hertz(note.pitch) / hertz(note.voice.root) }

fn mix_in(edit wave: List<F64>, note: Note, sound: [F32]) {
  require note.held_ms is none

  side = tau * F64(note.pan + 100) / 800.0
  gain = F64(note.volume) / 100.0 * (side.cos() + side.sin())
  (first, stride) = (samples_in(note.at + lead_in_ms), speed(note))
  for i in max(0, first)..wave.size {
    sample = sound.get((F64(i - first) * stride).to_int_clamped()) else break
    wave[i] += gain * F64(sample)
  }
}

type Side = below | above

// A second-order Butterworth filter.
fn cut_off(edit wave: List<F64>, side: Side, frequency: F64) {
  (step, damping) = ((tau * frequency / F64(2 * sample_rate)).tan(), 2.0.sqrt())
  var middle_state = 0.0, low_state = 0.0
  for edit sample in wave {
    high = (sample - (damping + step) * middle_state - low_state) / (1.0 + step * (damping + step))
    middle = middle_state + step * high
    low = low_state + step * middle
    (middle_state, low_state) = (middle + step * high, low + step * middle)
    sample = if side == :below { high } else { low }
  }
}
