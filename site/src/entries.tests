// What's said and shown when a route or a delay is typed.
import test_tabs { BrowserTab, css, role }
import ./audio/speaker { Speaker }
import ./commands
import ./ears { FakeSpeaker, cart_strikes, last_music, last_said, said_since }
import ./expected { going_back, route_refused, sound_needed }
import ./player { after_keys, caption, is_told, open_at_haraka, press_all }
import ./rules/route
import ./stage { Stage }
import ./thumbs

with test_tabs, Speaker = FakeSpeaker()

const delay_refused =
  "The delay is a whole number from minus 100 to 500. Still allowing for 70 milliseconds."

const delay_field = "Extra milliseconds"

// Leaves the field by a key or a button, and gives all that's said. The last of it is the caption.
fn answers(tab: BrowserTab, field: Str, typed: Str, way_out: Str) -> List<Text> {
  before = Speaker.say.calls.size
  tab.type(field, typed)
  if way_out.has(' ') { tab.click(way_out) } else { tab.press(way_out) }
  expect tab.texts(role(:status)) == [last_said()] and not tab.screen().contains("Dismiss")
  said_since(before)
}

test "a typed route is refused or confirmed, and leaves nothing over the chase" {
  set_time_limit(120s)
  tab = open_at_haraka()
  tab.resize(390, 700)
  for typed in ["10000", "0", "abc", ""] {
    expect answers(tab, "Route", typed, "enter") == [route_refused] and tab.value("Route") == "42"
  }

  expect answers(tab, "Route", "77", "tab") == ["Route 77."]
  tab.press("space")
  expect tab.count(css("#notices")) == 0

  // Asking for a box moves the test to Chromium, where a control that's covered can't be tapped.
  expect tab.bounding_boxes(css(".pad, footer button")).all(box => box.y + box.height <= 700.0)
  for target in ["Left foot", "Right foot", "Pause"] { tab.tap(target) }
  expect tab.is_visible("Carry on")
}

test "a typed delay is refused or confirmed" {
  tab = open_at_haraka()
  tab.press("d")
  for typed in ["501", "-101", "12.5"] {
    expect answers(tab, delay_field, typed, "enter") == [delay_refused]
    expect tab.value(delay_field) == "70"
  }

  for typed in ["500", "0"] {
    expect answers(tab, delay_field, typed, "enter") == ["Allowing for {typed} milliseconds."]
  }
}

test "going back answers a typed delay first, by Escape or by its button, and keeps a valid one" {
  (typed, answer, kept) = each(
    ("600", delay_refused, "70"),
    ("abc", delay_refused, "70"),
    ("200", "Allowing for 200 milliseconds.", "200"),
    ("−50", "Allowing for -50 milliseconds.", "-50"),
  )

  tab = after_keys("d")
  expect answers(tab, delay_field, typed, each("escape", "Back to the start"))
    == ["{answer} {going_back}"]
  tab.press("d")
  expect tab.value(delay_field) == kept
}

test "however the delay's field is left, a valid delay is kept and any other changes nothing" {
  (typed, kept) = each(("-100", "-100"), ("500", "500"), ("501", "70"), ("", "70"), ("fish", "70"))
  way_out = each("enter", "tab", "escape", "Measure it", "Back to the start")
  tab = after_keys("d")
  _ = answers(tab, delay_field, typed, way_out)
  tab.reload()
  tab.press("d")
  expect tab.value(delay_field) == kept
}

table WayOut | press: Str {
  enter      | "enter"
  tab        | "tab"
  shift_tab  | "shift+tab"
}

type Spelling = plain | padded | with_commas | full_width | arabic | fraction | with_unit | blank
type Number = Int where -200 <= it <= 10_100
data Typing { number: Number, spelling: Spelling, way_out: WayOut }

fn in_digits(number: Int, digits: Str, minus: Str) -> Text {
  var text = "{number}".replace("-", minus)
  for value, digit in digits.split(' ').list() { text = text.replace("{value}", digit) }
  text
}

// The text, and whether it's a whole number.
fn spelled(number: Int, spelling: Spelling) -> (Text, Bool) {
  match spelling {
    :plain => ("{number}", true)
    :padded => (if number < 0 { " -0{-number} " } else { " +0{number} " }, true)
    :with_commas => (number.with_commas(), true)
    :full_width => (in_digits(number, "０ １ ２ ３ ４ ５ ６ ７ ８ ９", "－"), true)
    :arabic => (in_digits(number, "٠ ١ ٢ ٣ ٤ ٥ ٦ ٧ ٨ ٩", "−"), true)
    :fraction => ("{number}.5", false)
    :with_unit => ("{number} ms", false)
    :blank => ("", false)
  }
}

test "whatever route is typed, the one that's told and shown is the one that's run" (
  typings: [Typing; 3],
) {
  set_time_limit(120s)
  tab = open_at_haraka()
  var in_use = 42
  for typing in typings {
    (text, is_whole) = spelled(typing.number, typing.spelling)
    is_good = is_whole and 1 <= typing.number <= 9999
    if is_good { in_use = typing.number }
    refusal = "A route is a whole number from 1 to 9,999. Still route {in_use}."
    expect answers(tab, "Route", text, typing.way_out.press)
      == [if is_good { "Route {in_use}." } else { refusal }]
    expect tab.value("Route") == "{in_use}" and tab.address() == "/?route={in_use}"
  }

  tab.press("space")
  expect cart_strikes().map(it => it.pitch)
    == route.compose(in_use, :run).phrases[0].hits.map(it => it.pitch)
}

test "whatever delay is typed, the one that's told and shown is the one that's saved" (
  typings: [Typing; 3],
) {
  set_time_limit(120s)
  tab = open_at_haraka()
  tab.press("d")
  var in_use = 70
  for typing in typings {
    (text, is_whole) = spelled(typing.number, typing.spelling)
    is_good = is_whole and -100 <= typing.number <= 500
    if is_good { in_use = typing.number }
    refusal = "The delay is a whole number from minus 100 to 500. Still allowing"
    expect answers(tab, delay_field, text, typing.way_out.press)
      == ["{if is_good { "Allowing" } else { refusal }} for {in_use} milliseconds."]
    expect tab.value(delay_field) == "{in_use}"
  }

  tab.reload()
  tab.press("d")
  expect tab.value(delay_field) == "{in_use}"
}

test "the first and last routes are confirmed, and so is the one that's already in use" {
  tab = open_at_haraka()
  for (typed, route) in [("42", 42), ("1", 1), ("9,999", 9999)] {
    expect answers(tab, "Route", typed, "enter") == ["Route {route}."]
  }
}

test "a field that's left unedited gets no answer" {
  tab = open_at_haraka()
  for key in ["enter", "tab"] { tab.press_in("Route", key) }
  expect Speaker.say.calls.is_empty()
  tab.press("d")
  expect answers(tab, delay_field, "600", "enter") == [delay_refused]
  tab.press_in(delay_field, "escape")
  expect last_said() == going_back
}

test "a press that leaves a refused route starts nothing, and a second press does" {
  set_time_limit(120s)
  device = each(thumbs.upright, thumbs.desktop)
  (button, opening) = each(("Run after it", "Listen, then echo."), ("Rehearse", "Phrase 1,"))
  tab = thumbs.open_on(device)
  tab.type("Route", "10000")
  spot = thumbs.spot_in(tab.bounding_box(button))
  device.press_at(tab, spot)
  expect said_since(0) == [route_refused] and is_told(tab, route_refused)
  expect tab.value("Route") == "42" and Speaker.play.calls.is_empty()
  device.press_at(tab, spot)
  expect last_said().starts_with(opening) and tab.address() == "/?route=42"
}

test "one press runs a good route" {
  tab = open_at_haraka()
  tab.type("Route", "77")
  tab.click("Run after it")
  expect is_told(tab, "Listen, then echo. Moi Avenue.")
  expect cart_strikes().map(it => it.pitch)
    == route.compose(77, :run).phrases[0].hits.map(it => it.pitch)
}

test "a route that's just been typed is the one that's rehearsed" {
  tab = open_at_haraka()
  tab.type("Route", "77")
  tab.click("Rehearse")
  tab.press("space")
  expect cart_strikes().map(it => it.pitch)
    == route.compose(77, :run).phrases[0].hits.map(it => it.pitch)
}

test "a pace's words follow a refusal, and a sound check waits for a second press" {
  tab = open_at_haraka()
  tab.type("Route", "10000")
  tab.click("Mbio")
  expect said_since(0) == ["{route_refused} Mbio. Flat out, with trickier footwork."]
  tab.press("d")
  expect answers(tab, delay_field, "600", "Measure it") == [delay_refused]
  expect Speaker.play.calls.is_empty()
  tab.click("Measure it")
  expect is_told(tab, "Tap along.") and last_music().size == 12
}

// Each screen that has a field, with the keys that lead to it and a number that it refuses.
table Form     | keys: Str | field: Str           | bad: Str | stage: Stage {
  first_screen | "p p p"   | "Route"              | "10000"  | :menu
  delay        | "d"       | "Extra milliseconds" | "600"    | :delay(:menu)
  rehearsal    | "r d"     | "Extra milliseconds" | "soon"   | :delay(:rehearsal)
}

fn Form.buttons(self) -> List<Text> {
  labels = commands.offered(@stage).filter(it => it != :next_pace).map(it => Text(it.label))
  if @stage == :menu { labels + ["Pole pole", "Haraka", "Mbio"] } else { labels }
}

fn Form.fill(self, typed: Str, is_muted: Bool, browser: Str) -> BrowserTab {
  tab = test_tabs.open_tab("/?route=42", browser)
  tab.store(
    :local,
    "settings",
    "\{\"extra_delay\": 70, \"is_dark\": true, \"is_muted\": {is_muted}}",
  )
  press_all(tab, @keys)
  tab.type(@field, typed)
  tab
}

test "whichever button leaves a field, it does what it would after Enter, and no refusal is lost" {
  form = Form.all[each(0..Form.all.size)]
  button = form.buttons()[each(0..form.buttons().size)]
  (is_refused, is_muted) = each((true, false), (true, true), (false, false))
  typed = if is_refused { form.bad } else { "77" }

  hasty = form.fill(typed, is_muted, browser: "hasty")
  expect hasty.count(css("button:not(.pad)")) == form.buttons().size
  before = Speaker.say.calls.size
  hasty.click(button)
  (heard, is_silent) = (said_since(before), Speaker.play.calls.is_empty())

  // This player leaves the field first, and so hears the two answers one after the other.
  patient = form.fill(typed, is_muted, browser: "patient")
  patient.press("enter")
  (answer, waiting, said) = (caption(patient), patient.screen(), Speaker.say.calls.size)
  if button == "New route" {
    // It's picked at random, so they type the one that the other player got.
    patient.type("Route", hasty.value("Route"))
    patient.press("enter")
  } else {
    patient.click(button)
  }

  words = said_since(said)
  if is_refused and button is "Run after it" | "Rehearse" | "Measure it" {
    expect hasty.screen() == waiting and is_silent
    expect heard == (if is_muted { [] } else { [answer] })
  } else if is_refused or button.starts_with("Back") {
    expect heard == words.map(it => "{answer} {it}") and caption(hasty).starts_with(answer)
    expect hasty.screen().replace("{answer} ", "") == patient.screen()
  } else {
    expect heard == [answer] + words and hasty.screen() == patient.screen()
  }
}

test "a press that slides off its button still gets the field's answer" {
  tab = open_at_haraka()
  tab.type("Route", "10000")
  tab.hover("Run after it")
  tab.pointer_down()
  tab.point_at(css("#caption"), 5.0, 5.0)
  tab.pointer_up()
  expect said_since(0) == [route_refused] and tab.value("Route") == "42"
  expect answers(tab, "Route", "77", "tab") == ["Route 77."]
}

test "the button that left a refused number has the focus, so the keys work" {
  tab = open_at_haraka()
  tab.type("Route", "10000")
  tab.click("Run after it")
  tab.press(each("space", "enter"))
  expect is_told(tab, "Listen, then echo. Moi Avenue.")
}

test "in a muted game, a refused route is captioned first, and the need for sound second" {
  tab = open_at_haraka()
  tab.press("m")
  tab.type("Route", "10000")
  for told in [route_refused, sound_needed] {
    tab.click("Run after it")
    expect caption(tab) == told and tab.is_visible("Run after it")
  }

  expect Speaker.say.calls.is_empty() and Speaker.play.calls.is_empty()
}
