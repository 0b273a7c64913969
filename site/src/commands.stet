// All that the player can ask for, and the screens that offer it.
import widgets/shortcuts
import ./stage { Stage }

pub table Command | label: Str           | keys: Str {
  start           | "Run after it"       | "space"
  pause           | "Pause"              | "escape"
  resume          | "Carry on"           | "space"
  menu            | "Back to the start"  | "escape"
  again           | "Run again"          | "space"
  next_pace       | "Change pace"        | "p"
  new_route       | "New route"          | "n"
  help            | "How to play"        | "h"
  delay           | "Speaker delay"      | "d"
  measure         | "Measure it"         | "space"
  rehearse        | "Rehearse"           | "r"
  try_phrase      | "Try it"             | "space"
  show_phrase     | "Show me"            | "s"
  next_phrase     | "Next phrase"        | "up"
  previous_phrase | "Previous phrase"    | "down"
  next_gap        | "Change gap"         | "g"
  stop            | "Stop"               | "escape"
  come_back       | "Back to the phrase" | "escape"
  voice           | "Spoken guide"       | "v"
  lights_out      | "Lights out"         | "l"
  mute            | "Mute"               | "m"
}

pub fn offered(stage: Stage) -> List<Command> { own_commands(stage) + [Command.mute] }

table own_commands(stage: Stage) -> List<Command> {
  :menu               => [:start, :rehearse, :next_pace, :new_route, :help, :delay, :voice, :lights_out]
  :delay(:menu)       => [:measure, :menu]
  :running            => [:pause]
  :paused             => [:resume, :rehearse, :menu, :voice, :lights_out]
  :finished           => [:again, :rehearse, :menu, :voice, :lights_out]
  :rehearsing         => [:try_phrase, :show_phrase, :next_phrase, :previous_phrase, :next_gap, :delay, :menu, :voice, :lights_out]
  :delay(:rehearsal)  => [:measure, :come_back]
  :trying or :showing => [:stop]
}

pub fn shortcut(command: Command) -> shortcuts.Command<Command> {
  shortcuts.Command { id: command, label: command.label, keys: command.keys }
}
