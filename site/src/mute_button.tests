// Whoever has pressed Mute finds it in the same place, to bring the sound back.
import test_tabs { BoundingBox, BrowserTab, css, wait }
import ./audio/speaker { Speaker }
import ./ears { FakeSpeaker, last_said, let_pass }
import ./player { is_told, press_all }
import ./thumbs { Device, desktop, devices, open_on, places_of, sideways, spot_in, upright }

with test_tabs, Speaker = FakeSpeaker()

test "a second press on Mute's spot brings the sound back to a chase or a try, and does no more" {
  set_time_limit(120s)
  device = each(upright, Device { width: 360, height: 740 }, sideways, desktop)
  tab = open_on(device)
  for (buttons, between, waiting) in [
    (["Run after it"][..], 5s, "Carry on"),
    (["Carry on"][..], 500ms, "Carry on"),
    (["Rehearse", "Try it"][..], 5s, "Try it"),
    (["Try it"][..], 500ms, "Try it"),
  ] {
    for button in buttons { device.press(tab, button) }
    wait(2s)
    spot = spot_in(tab.bounding_box("Mute"))
    device.press_at(tab, spot)
    wait(between)
    device.press_at(tab, spot)
    expect is_told(tab, "Sound on.") and tab.is_visible(waiting)
    expect tab.attribute("Lights out", "aria-pressed") == "false"
    expect tab.attribute("Spoken guide", "aria-pressed") == "true"
  }
}

// Scrolls to it if need be, as the player would have to.
fn find_mute(tab: BrowserTab) -> BoundingBox {
  tab.focus("Mute")
  tab.bounding_box("Mute")
}

test "pressing Mute never moves it, on any screen or in any window" {
  set_time_limit(120s)
  device = devices[each(0..devices.size)]
  tab = open_on(device)

  // These visit every screen but the results, most of them under a long caption.
  for keys in ["l", "d", "space", "escape space", "space escape", "r", "space", "d", "escape s"] {
    // In Chromium, Space would also press a button that was touched a moment ago.
    for key in keys.split(' ') { tab.press_in(css("#game"), key) }
    box = find_mute(tab)
    for is_muted in [true, false] {
      device.press_at(tab, spot_in(box))
      expect tab.bounding_box("Mute") == box
      expect tab.attribute("Mute", "aria-pressed") == "{is_muted}"
    }
  }
}

fn expect_mute_to_stay_until(tab: BrowserTab, button: Str) {
  places = places_of(tab, "Mute")
  tab.press("m")
  expect tab.is_visible("Left foot") and places_of(tab, "Mute") == places
  let_pass(4000)
  expect tab.is_visible(button) and places_of(tab, "Mute") == places
  tab.press("m")
  expect is_told(tab, "Sound on.") and places_of(tab, "Mute") == places
}

test "Mute keeps its place when a muted ending or showing runs out, in any window"
    with Speaker = FakeSpeaker(speed: 10) {
  set_time_limit(120s)
  tab = open_on(each(upright, desktop))
  press_all(tab, "l space")
  while last_said() != "It's over the edge!" { wait(250ms) }
  expect_mute_to_stay_until(tab, "Run again")
  press_all(tab, "r s")
  expect_mute_to_stay_until(tab, "Try it")
}
