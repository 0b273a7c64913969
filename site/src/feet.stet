// Takes each step, from a key or a pad, to whatever the screen does with it.
import ./audio/note { Note }
import ./audio/speaker { Speaker }
import ./chasing
import ./measuring
import ./pads
import ./rehearsing
import ./rules/chase { Chase }
import ./rules/hearing { Clocks }
import ./rules/round { Footfall }
import ./rules/route { Foot, Hit }
import ./screen
import ./settings

// `stamp` is when the key went down, which on a busy page is earlier than now.
pub fn step(foot: Foot, stamp: F64) {
  // The chase gets this foot, at the key's own time.
  claim before Chase.tap(_, stepped, heard) {
    stepped == foot and Clocks.heard_at(_, stamp.round().to_int_clamped(), _) returned heard
  }

  if screen.stage == :showing { return }
  Speaker.wake()
  clocks = Speaker.clocks() else return
  pressed = stamp.round().to_int_clamped()
  footfall = match screen.stage {
    :running => land(foot, chasing.tap(foot, clocks.heard_at(pressed, settings.extra_delay)))
    :trying => land(foot, rehearsing.tap(foot, clocks.heard_at(pressed, settings.extra_delay)))
    :delay(_) => {
      measuring.tap(clocks, pressed)
      Footfall.free
    }
    else => try_out(foot)
  }

  pads.show_flash(foot, footfall)
}

fn land(foot: Foot, footfall: Footfall) -> Footfall {
  sound_step(note.footstep(foot, footfall))
  footfall
}

// Outside a chase, each key plays the sort of note that it answers.
fn try_out(foot: Foot) -> Footfall {
  hit = Hit { tick: 0, foot, surface: :coconuts, pitch: if foot == :left { 55 } else { 69 } }
  sound_step([note.cart_strike(hit, 0, 80)])
  :free
}

// A muted step isn't sent at all, or it could still be ringing when the sound came back.
fn sound_step(notes: [Note]) {
  claim before Speaker.play(_) { not settings.is_muted }

  if not settings.is_muted { Speaker.play(notes) }
}
