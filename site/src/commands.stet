// All that the player can ask for, and the screens that offer it.
import widgets/shortcuts
import ./stage { Stage }

pub table Command | label: Str           | keys: Str {
  start           | "Run after it"       | "space"
  pause           | "Pause"              | "escape"
  resume          | "Carry on"           | "space"
  menu            | "Back to the start"  | "escape"
  again           | "Run again"          | "space"
  next_pace       | "Change pace"        | "p"
  new_route       | "New route"          | "n"
  help            | "How to play"        | "h"
  delay           | "Speaker delay"      | "d"
  measure         | "Measure it"         | "space"
  rehearse        | "Rehearse"           | "r"
  try_phrase      | "Try it"             | "space"
  show_phrase     | "Show me"            | "s"
  next_phrase     | "Next phrase"        | "up"
  previous_phrase | "Previous phrase"    | "down"
  next_gap        | "Change gap"         | "g"
  stop            | "Stop"               | "escape"
  come_back       | "Back to the phrase" | "escape"
  voice           | "Spoken guide"       | "v"
  lights_out      | "Lights out"         | "l"
  mute            | "Mute"               | "m"
}

// The commands whose keys work on a screen.
pub fn offered(stage: Stage) -> List<Command> { in_panel(stage) + options(stage) }

// The screen's own panel lays out the controls for these.
table in_panel(stage: Stage) -> List<Command> {
  :menu                           => [:start, :rehearse, :next_pace, :new_route]
  :paused                         => [:resume, :rehearse, :menu]
  :finished                       => [:again, :rehearse, :menu]
  :rehearsing                     => [:try_phrase, :show_phrase, :next_phrase, :previous_phrase, :next_gap, :menu]
  :delay(_)                       => [:measure]
  :running or :trying or :showing => []
}

// These are the row of small buttons under the panel.
pub table options(stage: Stage) -> List<Command> {
  :menu                => [:help, :delay, :voice, :lights_out, :mute]
  :running             => [:pause, :mute]
  :paused or :finished => [:voice, :lights_out, :mute]
  :rehearsing          => [:delay, :voice, :lights_out, :mute]
  :trying or :showing  => [:stop, :mute]
  :delay(:menu)        => [:menu, :mute]
  :delay(:rehearsal)   => [:come_back, :mute]
}

pub fn shortcut(command: Command) -> shortcuts.Command<Command> {
  shortcuts.Command { id: command, label: command.label, keys: command.keys }
}
