// The guide tells the player what's happening: aloud, and in a caption that a screen reader
// follows.
import ./audio/speaker { Speaker }
import ./settings
import ./words { muted, opening }

pub var caption: Text = if settings.is_muted { muted } else { opening }

// What has to be heard ahead of the answer that's being given.
var news: Text? = none

// New words cut the old short, so whatever `act` has the guide say or show begins with `first`.
pub fn answer(first: Text?, act: fn()) {
  if first is some(words) { show(words) }
  @news = first
  act()
  @news = none
}

fn in_full(words: Str) -> Text {
  if @news is some(first) { "{first} {words}" } else { words }
}

pub fn announce(words: Str) {
  show(words)
  speak(words)
}

pub fn show(words: Str) { @caption = in_full(words) }

pub fn speak(words: Str) {
  if settings.has_voice and not settings.is_muted { Speaker.say(in_full(words)) }
}
