// The guide tells the player what's happening: aloud, and in a caption that a screen reader
// follows.
import ./audio/speaker { Speaker }
import ./settings
import ./words { muted, opening }

pub var caption: Text = if settings.is_muted { muted } else { opening }

pub fn announce(words: Str) {
  show(words)
  speak(words)
}

pub fn announce_after(news: Text?, words: Str) {
  if news is some(first) { announce("{first} {words}") } else { announce(words) }
}

pub fn show(words: Str) { @caption = words }

pub fn speak(words: Str) {
  if settings.has_voice and not settings.is_muted { Speaker.say(words) }
}
