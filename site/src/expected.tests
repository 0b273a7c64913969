// The words, notes and numbers that several page tests expect. They're the tests' own copies, so
// that a slip in the game's can't change them.
import ./audio/voices { Voice }

pub const pole_pole_two_bars_ms = 5120
pub const haraka_two_bars_ms = 4480
pub const haraka_beat_ms = 560

// The signals of route 42, which is in F minor.
pub const single_cup: List<(Voice, Int)> = [(:cups, 77)]
pub const three_cups: List<(Voice, Int)> = [(:cups, 77), (:cups, 84), (:cups, 89)]

pub const rising_flute: List<(Voice, Int)> = [
  (:flute, 70), (:flute, 72), (:flute, 75), (:flute, 77),
]

pub const falling_flute: List<(Voice, Int)> = [
  (:flute, 68), (:flute, 63), (:flute, 60), (:flute, 56),
]

pub const trumpet: List<(Voice, Int)> = [(:trumpet, 72), (:trumpet, 77)]

pub const going_back = "Back at the Tusks. Press Space to run."
pub const route_refused = "A route is a whole number from 1 to 9,999. Still route 42."
pub const chase_cut = "The sound stopped. Space takes this phrase again, and Escape gives up."
pub const muted_caption = "Muted. M brings the sound back."
pub const sound_needed = "That needs the sound. M brings it back."
