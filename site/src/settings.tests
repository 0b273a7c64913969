// What the player is told when the device won't save.
import test_tabs { BrowserTab, css }
import ./audio/speaker { Speaker }
import ./ears {
  FakeSpeaker, Sent, gap_by_ear, is_speaker_muted, last_music, last_said, let_pass, said_since,
  sent_so_far,
}
import ./expected { muted_caption, route_refused }
import ./player {
  caption, echo, is_told, open_at_haraka, open_game, press_all, saved_delay, shows_muted, tap_along,
}
import ./thumbs { open_on, sideways, upright }

with test_tabs, Speaker = FakeSpeaker()

const warning = "This device won't keep your settings or scores."

test "the guide says once that nothing can be saved, and nothing covers the chase" {
  set_time_limit(120s)
  tab = open_on(each(upright, sideways))
  tab.set_storage_full(true)
  tab.tap("Mbio")
  expect is_told(tab, "Mbio. Flat out, with trickier footwork. {warning}")
  tab.tap("Run after it")
  expect gap_by_ear() == 16 * 240
  let_pass(1000)

  // A control that's covered can't be tapped.
  for target in ["Left foot", "Right foot", "Pause", "Mute", "Mute", "Lights out"] {
    tab.tap(target)
  }

  expect is_told(tab, "Lights out.") and tab.is_visible("Carry on")
}

test "a score that can't be saved is told at the end of the results, and holds until a reload" {
  set_time_limit(120s)
  tab = open_at_haraka()
  tab.set_storage_full(true)
  tab.press("p")
  tab.reload()
  tab.press("space")
  for _ in 0..14 { echo(tab, lag: saved_delay) }
  expect is_told(tab, "Caught it!")
  let_pass(15_000)
  expect is_told(
    tab,
    "112 of 112 steps, for 11,480 points. That's your best at this pace. "
      + "Space runs again, R rehearses, and Escape goes back. {warning}",
  )
  tab.press("escape")
  expect tab.texts(css(".best")) == ["Best 11,480"]
}

test "only the first score that can't be saved is told" {
  set_time_limit(120s)
  keys = "Space runs again, R rehearses, and Escape goes back."
  tab = open_at_haraka()
  tab.set_storage_full(true)
  for rest in ["That's your best at this pace. {keys} {warning}", "Your best is 11,480. {keys}"] {
    tab.press("space")
    for _ in 0..14 { echo(tab, lag: saved_delay) }
    let_pass(15_000)
    expect is_told(tab, "112 of 112 steps, for 11,480 points. {rest}")
  }
}

test "a refusal, a button's words and the warning are one line, even as the guide is turned off" {
  tab = open_at_haraka()
  tab.set_storage_full(true)
  tab.type("Route", "10000")
  tab.click("Spoken guide")
  line = "{route_refused} Spoken guide off. {warning}"
  expect is_told(tab, line)
  tab.press("p")
  expect caption(tab) == "Mbio. Flat out, with trickier footwork."
  expect said_since(0) == [line]
  expect tab.texts(css(".paces [aria-pressed=true] strong")) == ["Mbio"]
}

test "M works when nothing can be saved" {
  tab = open_at_haraka()
  tab.set_storage_full(true)
  press_all(tab, "m f")
  expect caption(tab) == "{muted_caption} {warning}"
  expect is_speaker_muted() and shows_muted(tab) and sent_so_far() == Sent { hushes: 1 }
  tab.press("m")
  expect last_said() == "Sound on." and not is_speaker_muted()
}

// Each is a way to make the page's first save. A step is a key, a button, or a number to type.
const ways_to_save: List<Text> = [
  "p", "l", "v", "m", "h,m", "space,m", "r,space,m", "10000,Mbio",
  "d,200,enter", "d,200,escape", "d,200,Measure it", "d,200,Mute", "r,d,200,Back to the phrase",
  "d,space,tap along",
]

fn take_step(tab: BrowserTab, step: Str) {
  if step.to_int() is not none {
    tab.type(css("input"), step)
  } else if step == "tap along" {
    tap_along(tab, last_music())
    let_pass(1000)
  } else if step == step.lower_ascii() {
    tab.press(step)
  } else {
    tab.click(step)
  }
}

// `heard` is all that was said, and `later` is the screen after two more saves.
data Outcome { heard: List<Text>, caption: Text, screen: Text, later: Text }

fn outcome_of(steps: Str, saved: Str, is_full: Bool) -> Outcome {
  tab = open_game("/?route=42")
  tab.store(:local, "settings", saved)
  tab.set_storage_full(is_full)
  said = Speaker.say.calls.size
  for step in steps.split(',') { take_step(tab, step) }
  (heard, told, screen) = (said_since(said), caption(tab), tab.screen())
  press_all(tab, "m m")
  outcome = Outcome { heard, caption: told, screen, later: tab.screen() }
  tab.close()
  outcome
}

fn expect_only_a_warning(steps: Str, saved: Str) {
  roomy = outcome_of(steps, saved, is_full: false)
  full = outcome_of(steps, saved, is_full: true)
  expect full.caption == "{roomy.caption} {warning}"
  expect full.heard == roomy.heard.map(it => if it == roomy.caption { full.caption } else { it })
  expect full.screen.replace(" {warning}", "") == roomy.screen and full.later == roomy.later
}

test "whichever save fails first, its answer ends with the warning, and nothing else differs" {
  set_time_limit(120s)
  expect_only_a_warning(ways_to_save[each(0..ways_to_save.size)], `{"is_dark": true}`)
}

test "the warning is spoken as the sound or the guide comes back, and captioned until then" {
  expect_only_a_warning(each("m", "v", "p"), each(`{"is_muted": true}`, `{"has_voice": false}`))
}

test "a lost score is told in the results, if it's the first loss, however the ending goes"
    with Speaker = FakeSpeaker(speed: 10) {
  (earlier, in_ending) = (each("f", "v"), each("f", "m"))
  tab = open_at_haraka()
  tab.set_storage_full(true)
  for key in [earlier, "space"] { tab.press(key) }
  while not tab.has_text(css("#caption"), "It's over the edge!") { let_pass(250) }
  tab.press(in_ending)
  expect not tab.screen().contains(warning)
  tab.press("escape")
  expect caption(tab).ends_with(warning) == (earlier == "f")
}
