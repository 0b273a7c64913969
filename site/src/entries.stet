// The route or the delay that's being typed, which is taken or refused when its field is left.
import ./rules/hearing { ExtraDelay }
import ./rules/route { Seed }
import ./settings
import ./words

// The number is none if the text isn't a whole number.
pub type Entry = route(Int?) | delay(Int?)

// What became of a number, with the words that say so.
pub type Ruling = taken(Text) | refused(Text)

pub var pending: Entry? = none

pub fn hold(entry: Entry) { @pending = entry }

// Rules on what was typed, if anything was. The number in its words is read back from the settings,
// so that it's the one in use.
pub fn settle() -> Ruling? {
  match try @pending.take() {
    :route(typed) => settle_route(typed)
    :delay(typed) => settle_delay(typed)
  }
}

fn settle_route(typed: Int?) -> Ruling {
  if typed is some(number) and Seed.of(number) is some(seed) {
    settings.choose_route(seed)
    return :taken(words.for_route(settings.seed))
  }

  :refused(words.route_refused(settings.seed))
}

fn settle_delay(typed: Int?) -> Ruling {
  if typed is some(number) and ExtraDelay.of(number) is some(delay) {
    settings.set_extra_delay(delay)
    return :taken(words.for_delay(settings.extra_delay))
  }

  :refused(words.delay_refused(settings.extra_delay))
}
