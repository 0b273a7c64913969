// Keeps the speaker, the play and the caption in step with whether the game is muted.
import ./audio/speaker { Speaker }
import ./chasing
import ./guide
import ./measuring
import ./rehearsing
import ./screen
import ./settings
import ./words

var is_silenced = false

live is_judging = (screen.stage == :running and not chasing.chase.is_over())
  or screen.stage == :trying
  or measuring.check is not none

tested claim not (settings.is_muted and @is_judging)

pub fn toggle() {
  settings.set_muted(not settings.is_muted)
  follow_setting()
  if not settings.is_muted { guide.speak(words.unmuted) }
}

// The page may open muted, and another tab may change the setting.
task watch_setting {
  restart on settings.is_muted

  follow_setting()
}

fn follow_setting() {
  if settings.is_muted == @is_silenced { return }
  @is_silenced = settings.is_muted
  Speaker.set_muted(@is_silenced)
  if @is_silenced { interrupt() }
  guide.show(if @is_silenced { words.muted } else { words.unmuted })
}

// Nobody can be judged by what they can't hear, so this does what a cut in the sound would.
fn interrupt() {
  claim if old (screen.stage == :running and not chasing.chase.is_over()) { chasing.pause called }
  claim if old (screen.stage == :trying) { rehearsing.stop called }

  match screen.stage {
    :running if not chasing.chase.is_over() => chasing.pause()
    :trying => rehearsing.stop()
    :delay(_) if measuring.check is not none => measuring.abandon()
    // The ending and a showing ask nothing of the player, and go on in silence.
    :running | :showing => {}
    else => drop_last_notes()
  }
}

// A footstep or a verdict's signal could still be ringing when the sound came back.
fn drop_last_notes() { Speaker.hush() }
