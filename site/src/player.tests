// A player at the keyboard, who knows nothing of the cart but what the speaker has played.
import test_tabs { BrowserTab, css, open_tab, role }
import ./audio/note { Note }
import ./audio/pitches { pitch_heard }
import ./ears { cart_strikes, gap_by_ear, last_said, listen_until, music_time, wait_until }

// The delay that `open_at_haraka` saves.
pub const saved_delay = 70

pub fn open_game(address: Str = "/?route=7") -> BrowserTab {
  tab = open_tab(address)
  tab.set_frame_rate(4)
  tab
}

// Route 42, with a saved delay of 70 ms. The lights are out, which makes a test quicker.
pub fn open_at_haraka() -> BrowserTab {
  tab = open_game("/?route=42")
  tab.store(:local, "settings", `{"pace": "run", "extra_delay": 70, "is_dark": true}`)
  tab
}

// The keys have spaces between them, as in "r space".
pub fn press_all(tab: BrowserTab, keys: Str) {
  for key in keys.split(' ') { tab.press(key) }
}

pub fn after_keys(keys: Str) -> BrowserTab {
  tab = open_at_haraka()
  press_all(tab, keys)
  tab
}

pub fn caption(tab: BrowserTab) -> Text { tab.texts(css("#caption")).join("") }

pub fn shows_muted(tab: BrowserTab) -> Bool {
  tab.attribute(css(".mute"), "aria-pressed") == "true"
}

// Whether these were the guide's last words, and are the caption.
pub fn is_told(tab: BrowserTab, words: Str) -> Bool {
  last_said() == words and tab.texts(role(:status)) == [words]
}

// A step that the player means to take, by the music's clock.
pub data Tap { at: Int, is_left: Bool }

// The steps that echo the cart's latest phrase, each `lag` milliseconds later than it's sent.
pub fn steps_due(lag: Int = 0, is_mono: Bool = false) -> List<Tap> {
  (strikes, gap) = (cart_strikes(), gap_by_ear())
  lefts = if is_mono { lefts_by_pitch(strikes) } else { strikes.map(note => note.pan < 0) }
  List.filled_by(strikes.size, i => Tap { at: strikes[i].at + gap + lag, is_left: lefts[i] })
}

// On one speaker a knock has no side. It's for the left foot if it's within a fourth of the lowest.
fn lefts_by_pitch(strikes: [Note]) -> List<Bool> {
  heard = strikes.map(note => pitch_heard(note.voice) + note.pitch - note.voice.root)
  lowest = heard.min() else panic("the cart is silent")
  heard.map(pitch => pitch <= lowest + 5)
}

pub fn take_steps(tab: BrowserTab, steps: [Tap], left: Str = "f", right: Str = "j") {
  for step in steps {
    wait_until(step.at)
    tab.press(if step.is_left { left } else { right })
  }
}

// Echoes the cart's latest phrase, apart from its last `misses` steps, and waits for the verdict.
pub fn echo(
  tab: BrowserTab,
  misses: Int = 0,
  lag: Int = 0,
  left: Str = "f",
  right: Str = "j",
  is_mono: Bool = false,
) {
  steps = steps_due(lag, is_mono)
  taken = max(0, steps.size - misses)
  take_steps(tab, steps[..taken], left, right)
  for missed in steps[taken..] { wait_until(missed.at) }
  listen_until(music_time() + 500)
}

// Taps `lag` milliseconds after each of these knocks of a sound check.
pub fn tap_along(tab: BrowserTab, knocks: [Note], lag: Int = 200) {
  take_steps(tab, knocks.map(knock => Tap { at: knock.at + lag, is_left: true }))
}
