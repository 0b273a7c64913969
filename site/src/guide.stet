// The guide tells the player what's happening: aloud, and in a caption that a screen reader
// follows.
import ./audio/speaker { Speaker }
import ./settings
import ./words { muted, not_kept, opening }

pub var caption: Text = if settings.is_muted { muted } else { opening }

// `had_voice` lets the guide finish the answer in which it's turned off.
data Answer { news: Text?, had_voice: Bool }

var answering: Answer? = none

// New words cut the old short. So whatever `act` has the guide say or show begins with any `news`,
// and ends with the warning if a save has just failed for the first time.
pub fn answer(act: fn(), news: Text? = none) {
  if news is some(words) { show(words) }
  @answering = Answer { news, had_voice: settings.has_voice }
  act()
  @answering = none
  _ = settings.take_warning()
}

fn in_full(words: Str) -> Text {
  Answer { news, .. } = @answering else return words
  text: Text = if news is some(first) { "{first} {words}" } else { words }
  if settings.is_warning_due { "{text} {not_kept}" } else { text }
}

pub fn announce(words: Str) {
  show(words)
  speak(words)
}

pub fn show(words: Str) { @caption = in_full(words) }

pub fn speak(words: Str) {
  has_voice = settings.has_voice or (@answering?.had_voice else false)
  if has_voice and not settings.is_muted { Speaker.say(in_full(words)) }
}
