// What the player is told when the device won't save.
import test_tabs { BrowserTab, css }
import ./audio/speaker { Speaker }
import ./ears { FakeSpeaker, echo, is_told, last_said, let_pass, open_at_haraka }
import ./thumbs { open_on, sideways, upright }

with test_tabs, Speaker = FakeSpeaker()

const warning = "This device won't keep your settings or scores."

test "the guide says once that nothing can be saved, and nothing covers the chase" {
  set_time_limit(120s)
  tab = open_on(each(upright, sideways))
  tab.set_storage_full(true)
  tab.tap("Mbio")
  expect is_told(tab, "Mbio. Flat out, with trickier footwork. {warning}")
  tab.tap("Run after it")
  expect ears.gap_by_ear() == 16 * 240
  let_pass(1000)

  // A control that's covered can't be tapped.
  for target in ["Left foot", "Right foot", "Pause", "Mute", "Mute", "Lights out"] {
    tab.tap(target)
  }

  expect is_told(tab, "Lights out.") and tab.is_visible("Carry on")
}

test "a score that can't be saved is told at the end of the results, and holds until a reload" {
  set_time_limit(120s)
  tab = open_at_haraka()
  tab.set_storage_full(true)
  tab.press("p")
  tab.reload()
  tab.press("space")
  for _ in 0..14 { echo(tab, lag: 70) }
  expect is_told(tab, "Caught it!")
  let_pass(15_000)
  expect is_told(
    tab,
    "112 of 112 steps, for 11,480 points. That's your best at this pace. "
      + "Space runs again, R rehearses, and Escape goes back. {warning}",
  )
  tab.press("escape")
  expect tab.texts(css(".best")) == ["Best 11,480"]
}
