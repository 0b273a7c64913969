// The guide tells the player what's happening: aloud, and in a caption that a screen reader
// follows.
//
// New words cut the old short, so all that the player must hear of one event goes in one line:
//   1. the ruling on a number that they've just typed, where `answer_press` calls for it;
//   2. the event's own words;
//   3. the warning, if the event made the first save that failed.
import ./audio/speaker { Speaker }
import ./commands { Command }
import ./entries
import ./settings
import ./words { muted, not_kept, opening }

pub var caption: Text = if settings.is_muted { muted } else { opening }

// The warning is given once. It's spent by the answer that made the first failed save. A score is
// saved as the ending begins, so its warning is held for the results.
type Warning = unspent | held_for_results | spent

var warning = Warning.unspent
live is_warning_due = settings.has_save_failed and @warning == :unspent

// The answer that's being given. `had_voice` lets the guide finish the one that turns it off.
data Answer { ruling: Text?, had_voice: Bool }

var answering: Answer? = none

// A button takes the focus as it goes down, but the field's ruling waits to hear what it does.
var is_button_down = false

// Rules on any number that's being typed, and then lets a key or a button `act`, if it may.
pub fn answer_press(command: Command, act: fn()) {
  is_starting = command is :start | :again | :rehearse | :measure
  is_going_back = command is :menu | :come_back
  @is_button_down = false
  match entries.settle() {
    none => answer(act)
    some(:refused(ruling)) if is_starting => announce(ruling)
    some(:refused(ruling)) => answer(act, ruling)
    some(:taken(ruling)) if is_going_back => answer(act, ruling)
    // Here the press's own words may cut the ruling short.
    some(:taken(ruling)) => {
      announce(ruling)
      answer(act)
    }
  }
}

// Rules on any number that's being typed, as its field is left.
pub fn answer_field() {
  if not @is_button_down and entries.settle() is some(:taken(ruling) | :refused(ruling)) {
    answer(() => announce(ruling))
  }
}

pub fn begin_press() { @is_button_down = entries.pending is not none }

pub fn abandon_press() {
  if replace(edit @is_button_down, false) { answer_field() }
}

// Whatever `act` has the guide say or show is made into a whole line.
pub fn answer(act: fn(), ruling: Text? = none) {
  // The caption has the ruling even if `act` only speaks, as opening the help does.
  if ruling is some(line) { show(line) }
  @answering = Answer { ruling, had_voice: settings.has_voice }
  act()
  @answering = none

  // `act` may give several lines, and only the last one stays, so each has had the warning.
  if @is_warning_due { @warning = :spent }
}

fn whole_line(own_words: Str) -> Text {
  Answer { ruling, .. } = @answering else return own_words
  line: Text = if ruling is some(first) { "{first} {own_words}" } else { own_words }
  if @is_warning_due { "{line} {not_kept}" } else { line }
}

pub fn hold_warning_for_results() {
  if @is_warning_due { @warning = :held_for_results }
}

pub fn announce_results(results: Str) {
  if @warning != :held_for_results { return announce(results) }
  @warning = :spent
  announce("{results} {not_kept}")
}

pub fn announce(line: Str) {
  show(line)
  speak(line)
}

pub fn show(line: Str) { @caption = whole_line(line) }

pub fn speak(line: Str) {
  has_voice = settings.has_voice or (@answering?.had_voice else false)
  if has_voice and not settings.is_muted { Speaker.say(whole_line(line)) }
}
