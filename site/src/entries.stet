// The route or the delay that's being typed, which is taken or refused when its field is left.
import ./guide
import ./rules/hearing { ExtraDelay }
import ./rules/route { Seed }
import ./settings

// The number is none if the text isn't a whole number.
pub type Entry = route(Int?) | delay(Int?)

pub type Answer = taken(Text) | refused(Text)

// What a key or a button is for, which decides how it shares the guide with a field's answer.
pub type Purpose = starting | going_back | other

pub var pending: Entry? = none

// A button takes the focus as it goes down, but the field's answer waits to hear what it does.
var is_button_down = false

pub fn hold(entry: Entry) { @pending = entry }

// Returns the answer to what was typed, if anything was. Its number is read back from the settings,
// so that it's the one in use.
pub fn settle() -> Answer? {
  @is_button_down = false
  match try @pending.take() {
    :route(typed) => settle_route(typed)
    :delay(typed) => settle_delay(typed)
  }
}

pub fn leave_field() {
  if not @is_button_down and settle() is some(:taken(words) | :refused(words)) {
    guide.answer(() => guide.announce(words))
  }
}

pub fn begin_press() { @is_button_down = @pending is not none }

pub fn abandon_press() {
  if replace(edit @is_button_down, false) { leave_field() }
}

// Answers any number that's being typed, and then lets a key or a button `act`, if it may.
pub fn leave_field_for(purpose: Purpose, act: fn()) {
  match settle() {
    none => guide.answer(act)
    some(:refused(words)) if purpose == :starting => guide.announce(words)
    some(:refused(words)) => guide.answer(act, news: words)
    some(:taken(words)) if purpose == :going_back => guide.answer(act, news: words)
    some(:taken(words)) => {
      guide.announce(words)
      guide.answer(act)
    }
  }
}

fn settle_route(typed: Int?) -> Answer {
  if typed is some(number) and Seed.of(number) is some(seed) {
    settings.choose_route(seed)
    return :taken("Route {settings.seed}.")
  }

  :refused("A route is a whole number from 1 to 9,999. Still route {settings.seed}.")
}

fn settle_delay(typed: Int?) -> Answer {
  if typed is some(number) and ExtraDelay.of(number) is some(delay) {
    settings.set_extra_delay(delay)
    return :taken("Allowing for {settings.extra_delay} milliseconds.")
  }

  :refused(
    "The delay is a whole number from minus 100 to 500. "
      + "Still allowing for {settings.extra_delay} milliseconds."
  )
}
