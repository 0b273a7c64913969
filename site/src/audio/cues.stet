// What's sounded between phrases. It says how the last one went and how far ahead the cart is now,
// so that nobody needs the screen or the spoken guide.
import ../rules/lead { Cue, Gap, Verdict }
import ../rules/pace { Pace }
import ../rules/route { Key }
import ./note { Note }
import ./voices { Voice }

// A tune rises for good news, and falls for bad. Its numbers are degrees of the scale.
table tune(cue: Cue) -> (Voice, List<Int>) {
  :set_off    => (:flute, [5, 8, 5, 8])
  :gaining    => (:cups, [10, 13, 15])
  :keeping_up => (:trumpet, [8, 10])
  :ragged     => (:cups, [10])
  :closer     => (:flute, [7, 8, 9, 10])
  :further    => (:flute, [6, 4, 3, 1])
  :trailing   => (:flute, [1, 0])
  :caught     => (:flute, [5, 6, 7, 8, 9, 10, 11, 12, 13, 15])
  :escaped    => (:flute, [13, 11, 9, 8, 6, 4, 3, 1])
}

// No two cues share a tune.
claim every a: Cue {
  every b: Cue { a == b or tune(a) != tune(b) }
}

pub fn signal(cue: Cue, key: Key, pace: Pace, at: Int) -> List<Note> {
  claim result.size > 0 and result[0].at == at and result[0].volume >= 40

  // The notes are the cue's tune in the route's key. Each has half a tick to itself, and is heard.
  claim result.size == tune(cue).1.size
  claim every i in 0..result.size {
    result[i].voice == tune(cue).0
      and result[i].pitch == key.pitch(tune(cue).1[i])
      and 2 * (result[i].at - at) == i * pace.tick_ms
      and result[i].volume >= 40
      and (result[i].held_ms is none or result[i].held_ms == pace.tick_ms / 2)
  }

  // Good news rises all the way, and bad news falls.
  claim if cue.tells() == :strong {
    result.size > 1 and every i in 1..result.size { rises_at(result, i) }
  }

  claim if cue.tells() == :stumble {
    result.size > 1 and every i in 1..result.size { result[i].pitch < result[i - 1].pitch }
  }

  (voice, degrees) = tune(cue)
  List.filled_by(degrees.size, i => Note {
    at: at + pace.ms(i) / 2,
    voice,
    pitch: key.pitch(degrees[i]),
    volume: 40,
    held_ms: if i + 1 < degrees.size { some(pace.tick_ms / 2) } else { none },
  })
}

// A rehearsal has one signal for each verdict, since its gap never moves.
table cue_for(verdict: Verdict) -> Cue {
  :strong  => :gaining
  :ragged  => :ragged
  :stumble => :further
}

claim every verdict: Verdict { cue_for(verdict).tells() == verdict }

pub fn for_verdict(verdict: Verdict, key: Key, pace: Pace, at: Int) -> List<Note> {
  signal(cue_for(verdict), key, pace, at)
}

spec fn rises_at(notes: [Note], i: Int) -> Bool { notes[i].pitch > notes[i - 1].pitch }

// A player can tell any two cues apart by the instrument, the number of notes or where they rise.
// That takes no ear for intervals, and holds from one route and pace to another.
pub proof fn signals_differ(
  cues: (Cue, Cue),
  keys: (Key, Key),
  paces: (Pace, Pace),
  times: (Int, Int),
) {
  spec a = signal(cues.0, keys.0, paces.0, times.0)
  spec b = signal(cues.1, keys.1, paces.1, times.1)
  claim cues.0 == cues.1
    or a[0].voice != b[0].voice
    or a.size != b.size
    or any i in 1..a.size { rises_at(a, i) != rises_at(b, i) }
}

// The gap that a player takes some rings to mean. They count rings that are well apart, and hear
// ones that run together as a flutter.
pub spec fn gap_rung(rings: [Note]) -> Gap? {
  if any ring in rings { ring.volume < 15 } { return none }
  if rings.size > 1 and every i in 1..rings.size { 30 < rings[i].at - rings[i - 1].at < 100 } {
    return some(:one_beat)
  }

  if any i in 1..rings.size { rings[i].at - rings[i - 1].at < 200 } { return none }
  match rings.size {
    1 => some(:one_bar)
    2 => some(:two_bars)
    3 => some(:three_bars)
    else => none
  }
}

// A bicycle bell follows the signal, and rings once for each bar of the gap. For a single beat it
// gives one quick, high flutter.
pub fn bell(gap: Gap, key: Key, pace: Pace, cued: Int) -> List<Note> {
  claim gap_rung(result) == gap
  claim every note in result {
    note.voice == :bell and cued + 2 * pace.tick_ms <= note.at <= cued + 4 * pace.tick_ms
  }

  ring = Note { at: cued + pace.ms(2), voice: :bell, pitch: key.pitch(10), volume: 32 }
  if gap == :one_beat {
    return List.filled_by(3, i => Note {
      ..ring,
      at: ring.at + 55 * i,
      pitch: key.pitch(13),
      volume: 18,
    })
  }

  List.filled_by(gap.beats / 4, i => Note { ..ring, at: ring.at + pace.ms(i) })
}
