// The two ways in which the music ends.
import ../rules/chase { Chase }
import ../rules/pace { bar_ticks, phrase_ticks }
import ../rules/route { Hit }
import ./note { Note, cart_strike }

// When the unison starts, or the cart hits the water. The cue has the bar before it.
pub fn starts(chase: Chase) -> Int { chase.cued + chase.route.pace.ms(bar_ticks) }

pub fn last_note(chase: Chase) -> Int {
  phrases = if chase.cue == :caught { 2 } else { 0 }
  starts(chase) + chase.route.pace.ms(phrases * phrase_ticks)
}

// The last note has rung out by this time.
pub fn ends(chase: Chase) -> Int { last_note(chase) + 2500 }

// The unison's tune, with its times. It's the last phrase twice over, and then the tonic.
pub fn unison_hits(chase: Chase) -> List<(Int, Hit)> {
  var hits = List<(Int, Hit)>()
  for pass in 0..2 {
    for hit in chase.round.phrase.hits {
      hits.push((starts(chase) + chase.route.pace.ms(pass * phrase_ticks + hit.tick), hit))
    }
  }

  home = Hit { tick: 0, foot: :left, surface: :coconuts, pitch: chase.route.key.tonic }
  hits + [(last_note(chase), home)]
}

// After a drum roll, the gap is nothing at all, and every part plays the one tune.
pub fn unison(chase: Chase) -> List<Note> {
  roll = List.filled_by(2 * bar_ticks - 2, i => {
    Note { at: chase.cued + chase.route.pace.ms(i) / 2, voice: :hand_drum, volume: 12 + 4 * i }
  })

  tune = unison_hits(chase).flat_map(((at, hit)) => {
    everyone(hit, at, if at < last_note(chase) { some(chase.route.pace.tick_ms) } else { none })
  })

  roll + tune
}

fn everyone(hit: Hit, at: Int, held_ms: Int?) -> List<Note> {
  pitch = hit.pitch
  [
    cart_strike(hit, at, 70),
    Note { at, voice: :stones, pitch, volume: 30, pan: -40 },
    Note { at, voice: :steps, pitch, volume: 30, pan: 40 },
    Note { at, voice: :marimba, pitch, volume: 50 },
    Note { at, voice: :shaker, volume: 35 },
    Note { at, voice: :bass_drum, volume: 75 },
    Note { at, voice: :hand_drum, volume: 40 },
    Note { at, voice: :oud, pitch, volume: 60, pan: -70, held_ms },
    Note { at, voice: :oud, pitch: pitch - 12, volume: 60, pan: 70, held_ms },
    Note { at, voice: :horn, pitch: pitch - 12, volume: 55, pan: -35, held_ms },
    Note { at, voice: :horn, pitch: pitch - 24, volume: 55, pan: 35, held_ms },
    Note { at, voice: :flute, pitch: pitch + 12, volume: 35, held_ms },
    Note { at, voice: :cups, pitch: pitch + 24, volume: 16 },
  ]
}

// The cart goes off the end of the quay, and its coconuts bob up one by one.
pub fn splash(chase: Chase) -> List<Note> {
  (at, key) = (starts(chase), chase.route.key)
  var notes = List.filled_by(7, i => Note {
    at: at + 700 + 170 * i + 14 * i * i,
    voice: :coconuts,
    pitch: key.pitch(9 - i * 3 % 7),
    volume: 50 - 6 * i,
    pan: i * 50 % 140 - 70,
  })

  notes.push(Note { at, voice: :splash, volume: 95 })
  notes.push(Note { at: at + 900, voice: :horn, pitch: key.pitch(-7), volume: 20 })
  notes
}
