import test_tabs { BrowserTab }
import ./ears {
  FakeSpeaker, echo, last_music, last_said, listen_until, music_time, open_game, wait_until,
}

with test_tabs, Speaker = FakeSpeaker(latency: 40)

fn tap_along(tab: BrowserTab, lag: Int) {
  tab.press("space")
  for knock in last_music() {
    wait_until(knock.at + lag)
    tab.press("f")
  }
}

test "a measured delay replaces the old one, is kept, and is allowed for in the chase" {
  tab = open_game()
  tab.press("d")
  tab.type("Extra milliseconds", "70")
  tab.press("enter")
  tap_along(tab, 210)
  listen_until(music_time() + 800)
  expect last_said() == "Allowing for 170 milliseconds. Escape goes back."
  expect tab.value("Extra milliseconds") == "170"
  tab.press("escape")
  tab.press("space")
  echo(tab, lag: 210)
  expect last_said() == "Gaining."
  echo(tab, lag: 40)
  expect last_said() == "Stumbled. Three bars."
}

test "a check that's abandoned, or gets no taps, changes nothing" {
  tab = open_game()
  tab.press("d")
  tap_along(tab, 210)
  tab.press("escape")
  listen_until(music_time() + 2000)
  tab.press("d")
  tab.press("space")
  listen_until(music_time() + 11_000)
  expect last_said().contains("nothing has changed")
  expect tab.value("Extra milliseconds") == "0"
}
