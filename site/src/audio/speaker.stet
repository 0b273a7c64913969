// All that the player hears goes through this port, so a test can listen in their place.
import ../rules/hearing { Clocks }
import ./note { Note }

pub port Speaker {
  // A browser allows sound only after a key press or a click, so each of those calls this first.
  wake()

  // None until it has been woken, or if this browser can't make sound.
  clocks() -> Clocks?
  play(notes: [Note])

  // Drops every note, including those that are still to come.
  hush()

  // Muting cuts the speech short. The notes and their clock go on, but none of them is heard.
  set_muted(is_muted: Bool)

  // Speaks, and cuts short whatever was being said.
  say(words: Str)
}
