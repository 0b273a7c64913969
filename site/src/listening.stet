// Readies the speaker for a chase, a try, a showing or a sound check, and then watches its sound.
import ./audio/speaker { Speaker }
import ./guide
import ./rules/hearing { Clocks }
import ./rules/watch { Sound, Watch }
import ./settings
import ./words

var latest: Watch? = none

// Gets the speaker ready for something new, or says that there's no sound to be had.
pub fn ready_speaker() -> Clocks? {
  Speaker.wake()
  Speaker.hush()
  clocks = Speaker.clocks() else {
    guide.announce(words.no_speaker)
    return none
  }

  @latest = Watch(clocks)
  clocks
}

pub fn look(clocks: Clocks) -> Sound {
  if edit @latest is some(latest) { latest.look(clocks) } else { panic("no sound was asked for") }
}

pub fn heard_now(clocks: Clocks) -> Int { clocks.heard_at(clocks.page_time, settings.extra_delay) }
