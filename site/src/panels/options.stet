// The row of small buttons at the foot of every screen.
import ../commands { Command }
import ../pads
import ../screen
import ../settings
import ./button { CommandButton }

pub view Options() {
  // The new screen's options wait with its other buttons, since another row would move the pads.
  live shown: List<Command> = if pads.left_over is none {
    commands.options(screen.stage)
  } else {
    [:mute]
  }

  <footer>
    for command in @shown {
      <CommandButton
        command={command}
        class="ghost small"
        class.mute={command == :mute}
        aria-pressed={is_switched_on(command)}
      />
    }
  </footer>
}

// This is none for a command that isn't a switch.
fn is_switched_on(command: Command) -> Bool? {
  match command {
    :voice => settings.has_voice
    :lights_out => settings.is_dark
    :mute => settings.is_muted
    else => none
  }
}
