// What's said and shown when a route or a delay is typed.
import test_tabs { BrowserTab, css, role }
import ./audio/speaker { Speaker }
import ./ears { FakeSpeaker, open_at_haraka }

with test_tabs, Speaker = FakeSpeaker()

const route_refused = "A route is a whole number from 1 to 9,999. Still route 42."

const delay_refused =
  "The delay is a whole number from minus 100 to 500. Still allowing for 70 milliseconds."

const going_back = "Back at the Tusks. Press Space to run."
const delay_field = "Extra milliseconds"

// Leaves the field by a key or a button, and gives all that's said. The last of it is the caption.
fn answers(tab: BrowserTab, field: Str, typed: Str, way_out: Str) -> List<Text> {
  before = Speaker.say.calls.size
  tab.type(field, typed)
  if way_out.has(' ') { tab.click(way_out) } else { tab.press(way_out) }
  expect tab.texts(role(:status)) == [ears.last_said()] and not tab.screen().contains("Dismiss")
  Speaker.say.calls[before..].map(call => call.args.words)
}

test "a typed route is refused or confirmed, and leaves nothing over the chase" {
  set_time_limit(120s)
  tab = open_at_haraka()
  tab.resize(390, 700)
  for typed in ["10000", "0", "abc", ""] {
    expect answers(tab, "Route", typed, "enter") == [route_refused] and tab.value("Route") == "42"
  }

  expect answers(tab, "Route", "77", "tab") == ["Route 77."]
  tab.press("space")
  controls = tab.bounding_boxes(css(".pad, footer button"))
  notices = tab.bounding_boxes(css("#notices"))
  expect controls.size == 3 and not controls.any(box => notices.any(it => it.overlaps(box)))
  for target in ["Left foot", "Right foot", "Pause"] { tab.tap(target) }
  expect tab.is_visible("Carry on")
}

test "a typed delay is refused or confirmed" {
  tab = open_at_haraka()
  tab.press("d")
  for typed in ["501", "-101", "12.5"] {
    expect answers(tab, delay_field, typed, "enter") == [delay_refused]
    expect tab.value(delay_field) == "70"
  }

  expect answers(tab, delay_field, "500", "enter") == ["Allowing for 500 milliseconds."]
}

test "Escape answers a typed delay before it goes back" {
  (typed, answer) = each(("600", delay_refused), ("200", "Allowing for 200 milliseconds."))
  tab = open_at_haraka()
  tab.press("d")
  expect answers(tab, delay_field, typed, "escape") == ["{answer} {going_back}"]
}
