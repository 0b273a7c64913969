// Keeps the speaker and the caption in step with whether the game is muted.
import ./audio/speaker { Speaker }
import ./guide
import ./settings
import ./words

var is_silenced = false

pub fn toggle() {
  settings.set_muted(not settings.is_muted)
  follow_setting()
  if not settings.is_muted { guide.speak(words.unmuted) }
}

// The page may open muted, and another tab may change the setting.
task watch_setting {
  restart on settings.is_muted

  follow_setting()
}

fn follow_setting() {
  if settings.is_muted == @is_silenced { return }
  @is_silenced = settings.is_muted
  Speaker.set_muted(@is_silenced)
  guide.show(if @is_silenced { words.muted } else { words.unmuted })
}
