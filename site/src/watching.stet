// The watch on the sound, which starts afresh whenever a chase or a sound check asks for it.
import ./rules/hearing { Clocks }
import ./rules/watch { Sound, Watch }

var latest: Watch? = none

pub fn start(clocks: Clocks) { @latest = Watch(clocks) }

pub fn look(clocks: Clocks) -> Sound {
  if edit @latest is some(latest) { latest.look(clocks) } else { panic("no sound was asked for") }
}
