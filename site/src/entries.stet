// The route or the delay that's being typed, which is taken or refused when its field is left.
import ./guide
import ./rules/hearing { ExtraDelay }
import ./rules/route { Seed }
import ./settings

// The number is none if the text isn't a whole number.
pub type Entry = route(Int?) | delay(Int?)

pub var pending: Entry? = none

pub fn hold(entry: Entry) { @pending = entry }

// Returns the answer to what was typed, if anything was. Its number is read back from the settings,
// so that it's the one in use.
pub fn settle() -> Text? {
  match try @pending.take() {
    :route(typed) => settle_route(typed)
    :delay(typed) => settle_delay(typed)
  }
}

pub fn leave_field() {
  if settle() is some(answer) { guide.announce(answer) }
}

fn settle_route(typed: Int?) -> Text {
  if typed is some(number) and Seed.of(number) is some(seed) {
    settings.choose_route(seed)
    return "Route {settings.seed}."
  }

  "A route is a whole number from 1 to 9,999. Still route {settings.seed}."
}

fn settle_delay(typed: Int?) -> Text {
  if typed is some(number) and ExtraDelay.of(number) is some(delay) {
    settings.set_extra_delay(delay)
    return "Allowing for {settings.extra_delay} milliseconds."
  }

  "The delay is a whole number from minus 100 to 500. "
    + "Still allowing for {settings.extra_delay} milliseconds."
}
