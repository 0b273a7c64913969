// The sound check that's under way, if there is one.
import ./audio/note { Note }
import ./audio/speaker { Speaker }
import ./guide
import ./listening
import ./rules/hearing { Clocks }
import ./rules/sound_check { SoundCheck }
import ./rules/watch { Sound }
import ./settings
import ./words

pub var check: SoundCheck? = none

pub fn start() {
  clocks = listening.ready_speaker() else return
  started = SoundCheck(clocks.earliest())
  Speaker.play(List.filled_by(sound_check.knocks, i => {
    Note { at: started.knock_time(i), voice: :coconuts, pitch: 67, volume: 90 }
  }))

  @check = started
  guide.announce(words.check_begun)
}

pub fn stop() { @check = none }

// A tap makes no sound here, since the player would hear it late and tap early to make up for that.
// The old setting is left out, because the new one takes its place.
pub fn tap(clocks: Clocks, stamp: Int) {
  if edit @check is some(check) { check.tap(clocks.heard_at(stamp, 0)) }
}

// Keeps up with what the player has heard, once a frame, until the last knock is over.
pub fn follow(sound: Sound, heard: Int) {
  if sound == :playing and @check is some(check) and heard >= check.ends() {
    guide.answer(() => conclude(check))
    stop()
  }
}

// The knocks that are left would otherwise play when the sound came back.
pub fn abandon() {
  Speaker.hush()
  stop()
  guide.announce(words.check_cut)
}

fn conclude(finished: SoundCheck) {
  delay = finished.delay() else return guide.announce(words.check_unsteady)
  settings.set_extra_delay(delay)
  guide.announce(words.delay_measured(delay))
}
