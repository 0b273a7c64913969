// The accompaniment, which gains a player in every street. It stays well below the cart in volume,
// and out of the cart's sides of the stereo picture, so that it's never mistaken for a step.
import ../rules/pace { bar_ticks }
import ../rules/round { Round }
import ../rules/route { District, Key }
import ./note { Note }
import ./voices { Voice }

// A bar that repeats. Each character is half a tick, and a digit says how hard it's played.
// `degrees` are the notes that it goes through, for an instrument that's tuned.
data Part { joins: District, voice: Voice, bar: Text, volume: Int, degrees: List<Int> = [] }

// The volumes look small beside the cart's, but these notes ring on and add up, where a knock dies
// away. There's least room on the quay's first beat, under a high plank.
const parts: List<Part> = [
  Part { joins: :tusks, voice: :shaker, bar: "9.3.6.3.7.3.6.3.", volume: 34 },
  Part { joins: :market, voice: :bass_drum, bar: "9.......7.......", volume: 20 },
  Part { joins: :market, voice: :hand_drum, bar: "....8..3....8.43", volume: 15 },
  Part {
    joins: :old_town,
    voice: :oud,
    bar: "9.....6.....7...",
    volume: 12,
    degrees: [-5, -2, -5],
  },
  Part { joins: :fort, voice: :shaker, bar: ".3.4.3.5.3.4.3.6", volume: 20 },
  Part {
    joins: :fort,
    voice: :oud,
    bar: "..56..56..56.567",
    volume: 11,
    degrees: [10, 8, 12, 10, 8],
  },
  Part { joins: :quay, voice: :bass_drum, bar: "....6.......6.4.", volume: 20 },
]

pub spec fn is_in_band(note: Note) -> Bool {
  note.voice is :shaker | :bass_drum | :hand_drum | :oud | :horn
    and note.volume <= 40
    and note.pan.abs() <= 25
}

// Plays from the round's cue to its end, where the next round's accompaniment takes over.
pub fn accompany(round: Round, key: Key, cued: Int) -> List<Note> {
  claim every note in result { is_in_band(note) }

  playing = parts.filter(part => Int(part.joins) <= Int(round.phrase.district))
  playing.flat_map(part => repeat(part, round, key, cued)) + horns(round, key)
}

spec fn is_from(part: Part, note: Note) -> Bool {
  note.voice == part.voice and note.volume <= max(0, part.volume) and note.pan == 0
}

fn repeat(part: Part, round: Round, key: Key, cued: Int) -> List<Note> {
  claim every note in result { is_from(part, note) }

  half_tick = round.pace.tick_ms / 2
  var notes = List<Note>()
  for slot in (cued - round.starts) / half_tick..(round.ends() - round.starts) / half_tick {
    place = slot.floor_mod(2 * bar_ticks)
    force = part.bar[place].to_digit(10) else continue
    played = part.bar.bytes[..place].count(letter => letter != '.')
    pitch = if part.degrees.is_empty() {
      part.voice.root
    } else {
      key.pitch(part.degrees[played % part.degrees.size])
    }

    at = round.starts + slot * half_tick
    notes.push(Note { at, voice: part.voice, pitch, volume: part.volume * force / 9 })
  }

  notes
}

// One ship is heard from the fort, and on the quay another answers it.
fn horns(round: Round, key: Key) -> List<Note> {
  far = Note { at: round.starts, voice: :horn, pitch: key.pitch(-5), volume: 4, pan: 25 }
  answer = Note { ..far, at: far.at + round.pace.ms(bar_ticks), pitch: key.pitch(-2), pan: -25 }
  match round.phrase.district {
    :fort => [far]
    :quay => [Note { ..far, volume: 5 }, Note { ..answer, volume: 5 }]
    else => []
  }
}
