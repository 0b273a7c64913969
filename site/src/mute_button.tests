// Whoever has pressed Mute finds it in the same place, to bring the sound back.
import test_tabs { wait }
import ./audio/speaker { Speaker }
import ./ears { FakeSpeaker, is_told }
import ./thumbs { Device, desktop, open_on, sideways, spot_in, upright }

with test_tabs, Speaker = FakeSpeaker()

test "a second press on Mute's spot brings the sound back to a chase or a try, and does no more" {
  set_time_limit(120s)
  device = each(upright, Device { width: 360, height: 740 }, sideways, desktop)
  tab = open_on(device)
  for (buttons, between, waiting) in [
    (["Run after it"][..], 5s, "Carry on"),
    (["Carry on"][..], 500ms, "Carry on"),
    (["Rehearse", "Try it"][..], 5s, "Try it"),
    (["Try it"][..], 500ms, "Try it"),
  ] {
    for button in buttons { device.press(tab, button) }
    wait(2s)
    spot = spot_in(tab.bounding_box("Mute"))
    device.press_at(tab, spot)
    wait(between)
    device.press_at(tab, spot)
    expect is_told(tab, "Sound on.") and tab.is_visible(waiting)
    expect tab.attribute("Lights out", "aria-pressed") == "false"
    expect tab.attribute("Spoken guide", "aria-pressed") == "true"
  }
}
