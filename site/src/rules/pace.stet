// Musical time. Patterns are written in ticks, which are eighth notes, and a pace turns those into
// milliseconds.
import json { Json }

pub const beat_ticks = 2
pub const bar_ticks = 8
pub const phrase_ticks = 16

// A step counts if it lands within `window_ms` of its time, on either side.
pub table Pace | title: Str  | meaning: Str                         | tick_ms: Int | window_ms: Int | feet_matter: Bool {
  jog          | "Pole pole" | "Gently. Either foot will do."       | 320          | 140            | false
  run          | "Haraka"    | "Quick. Low is left, high is right." | 280          | 115            | true
  sprint       | "Mbio"      | "Flat out, with trickier footwork."  | 240          | 95             | true
}

pub Pace is Json

// No tap is ever in time for two different ticks.
claim every pace: Pace { 0 < 2 * pace.window_ms < pace.tick_ms }

pub fn Pace.ms(self, ticks: Int) -> Int { ticks * @tick_ms }
