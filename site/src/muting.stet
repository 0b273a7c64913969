// Keeps the speaker, the play and the caption in step with whether the game is muted.
import ./activity
import ./audio/speaker { Speaker }
import ./chasing
import ./guide
import ./measuring
import ./rehearsing
import ./screen
import ./settings
import ./words

var is_silenced = false

tested claim not (settings.is_muted and (activity.current?.is_judged else false))

pub fn toggle() {
  settings.set_muted(not settings.is_muted)
  follow_setting()
  if not settings.is_muted { guide.speak(words.unmuted) }
}

// The page may open muted, and another tab may change the setting.
task watch_setting {
  restart on settings.is_muted

  follow_setting()
}

fn follow_setting() {
  if settings.is_muted == @is_silenced { return }
  @is_silenced = settings.is_muted
  Speaker.set_muted(@is_silenced)
  if @is_silenced { interrupt() }
  guide.show(if @is_silenced { words.muted } else { words.unmuted })
}

// Nobody can be judged by what they can't hear, so this does what a cut in the sound would.
// Anything else goes on in silence.
fn interrupt() {
  // These don't read the table of activities, so that a slip in it breaks them.
  claim if old (screen.stage == :running and not chasing.chase.is_over()) { chasing.pause called }
  claim if old (screen.stage == :trying) { rehearsing.stop called }
  claim if old (screen.stage is :delay(_) and measuring.check is not none) {
    measuring.abandon called
  }

  current = activity.current else return drop_last_notes()
  if current.is_judged { activity.stop(current, is_cut: true) }
}

// A footstep or a verdict's signal could still be ringing when the sound came back.
fn drop_last_notes() { Speaker.hush() }
