// The guide tells the player what's happening: aloud, and in a caption that a screen reader
// follows.
import ./audio/speaker { Speaker }
import ./settings

pub var caption: Text = "Sound on. Try your feet with F and J, then press Space."

pub fn announce(words: Str) {
  @caption = words
  speak(words)
}

pub fn announce_after(news: Text?, words: Str) {
  if news is some(first) { announce("{first} {words}") } else { announce(words) }
}

pub fn speak(words: Str) {
  if settings.has_voice { Speaker.say(words) }
}
