import test_tabs
import ./ears { FakeSpeaker, cart_strikes, last_music, last_said, listen_until, music_time }
import ./expected { pole_pole_two_bars_ms }
import ./player { after_keys, echo, is_told, open_game, tap_along }

with test_tabs, Speaker = FakeSpeaker(latency: 40)

test "a measured delay replaces the old one, is kept, and is allowed for in the chase" {
  tab = open_game()
  tab.press("d")
  tab.type("Extra milliseconds", "70")
  tab.press("enter")
  tab.press("space")
  tap_along(tab, last_music(), lag: 210)
  listen_until(music_time() + 800)
  expect last_said() == "Allowing for 170 milliseconds. Escape goes back."
  expect tab.value("Extra milliseconds") == "170"
  tab.press("escape")
  tab.press("space")
  echo(tab, lag: 210)
  expect last_said() == "Gaining."
  echo(tab, lag: 40)
  expect last_said() == "Stumbled. Three bars."
}

test "a check that's abandoned, or gets no taps, changes nothing" {
  tab = open_game()
  tab.press("d")
  tab.press("space")
  tap_along(tab, last_music(), lag: 210)
  tab.press("escape")
  listen_until(music_time() + 2000)
  tab.press("d")
  expect last_said()
    == "Press Space, then tap F once with each of the twelve knocks. Escape goes back."
  tab.press("space")
  listen_until(music_time() + 11_000)
  expect last_said()
    == "That needs one steady tap within half a second of each knock, so nothing has changed. "
      + "Space tries again."
  expect tab.value("Extra milliseconds") == "0"
}

test "with the longest delay, the verdict still waits for the last step" {
  tab = open_game()
  tab.store(:local, "settings", `{"extra_delay": 500}`)
  tab.press("space")
  steps = cart_strikes().size
  echo(tab, lag: 620)
  expect tab.name_of(test_tabs.css(".phrase.strong"))
    == "Two bars, strong: {steps} of {steps} steps"

  // This is when the next phrase's last step is heard to be due. Without the delay it would be
  // over.
  last = cart_strikes().last() else panic("the cart is silent")
  listen_until(last.at + pole_pole_two_bars_ms + 500)
  expect last_said() == "Gaining."
}

test "a sound check goes on when the window loses the focus" with Speaker = FakeSpeaker() {
  tab = after_keys("d space")
  knocks = last_music()
  tap_along(tab, knocks[..2])
  tab.hide()
  tab.show()
  tap_along(tab, knocks[2..])
  expect is_told(tab, "Tap along.")
  listen_until(music_time() + 800)
  expect is_told(tab, "Allowing for 200 milliseconds. Escape goes back.")
  expect tab.value("Extra milliseconds") == "200"
}
