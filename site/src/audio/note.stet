// One sound to be played, which is all that the speaker knows of the game.
import ../rules/round { Footfall }
import ../rules/route { Foot, Hit, Surface }
import ./voices { Voice }

// `at` is in milliseconds on the music's clock, and a time that has passed means at once. `volume`
// is a percentage, and `pan` goes from -100 on the left to 100. `held_ms` damps a note early.
pub data Note {
  at: Int = 0,
  voice: Voice,
  pitch: Int = 60,
  volume: Int,
  pan: Int = 0,
  held_ms: Int? = none,
}

pub table voice_of(surface: Surface) -> Voice {
  :stones   => :stones
  :steps    => :steps
  :planks   => :planks
  :coconuts => :coconuts
}

table side_of(foot: Foot) -> Int {
  :left  => -65
  :right => 65
}

pub fn cart_strike(hit: Hit, at: Int, volume: Int) -> Note {
  Note { at, voice: voice_of(hit.surface), pitch: hit.pitch, volume, pan: side_of(hit.foot) }
}

// A step that lands plays the cart's note back, which is what makes the round.
pub fn footstep(foot: Foot, footfall: Footfall) -> List<Note> {
  pan = side_of(foot)
  sandal = Note { voice: :sandal, pitch: if foot == :left { 57 } else { 64 }, volume: 25, pan }
  match footfall {
    :landed(hit, _) => [sandal, Note { voice: :marimba, pitch: hit.pitch, volume: 42, pan }]
    :wrong_foot | :stray => [Note { voice: :scuff, volume: 45, pan }]
    :free => [sandal]
  }
}
