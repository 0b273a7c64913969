// What a player learns between phrases with the spoken guide off.
import test_tabs { BrowserTab, css, role }
import ./audio/speaker { Speaker }
import ./ears { FakeSpeaker, cart_strikes, gap_by_ear, last_signal, listen_until, music_time }
import ./expected { haraka_beat_ms, rising_flute, single_cup, three_cups, trumpet }
import ./player { caption, echo, open_game, press_all }

with test_tabs, Speaker = FakeSpeaker()

fn set_off_unguided() -> BrowserTab {
  tab = open_game("/?route=42")
  press_all(tab, "p v space")
  tab
}

test "a beat behind, a strong phrase doesn't sound like a ragged one" {
  set_time_limit(120s)
  (misses, signal, caption) = each((2, single_cup, "Ragged."), (1, trumpet, "Stay with it."))
  tab = set_off_unguided()
  for _ in 1..=4 { echo(tab) }
  for _ in 5..=7 {
    echo(tab)
    expect tab.has_text(role(:status), "Stay with it.") and gap_by_ear() == haraka_beat_ms
    expect last_signal() == trumpet
  }

  echo(tab, misses)
  expect tab.texts(role(:status)) == [caption] and gap_by_ear() == haraka_beat_ms
  expect last_signal() == signal
  expect tab.texts(css("#lead")) == ["One beat"]
}

test "a faultless chase hears nothing but good news" {
  set_time_limit(120s)
  tab = set_off_unguided()
  for phrase in 1..=13 {
    echo(tab)
    expect last_signal() == match phrase {
      1 | 3 | 13 => three_cups
      2 | 4 => rising_flute
      else => trumpet
    }
  }

  echo(tab)
  expect tab.texts(role(:status)) == ["Caught it!"]
  tab.press("escape")
  expect tab.has_text(role(:status), "112 of 112 steps, for 11,480 points.")
}

test "a ragged first phrase gets the single cup, and two rings of the bell" {
  tab = set_off_unguided()
  echo(tab, misses: 2)
  expect last_signal() == single_cup and gap_by_ear() == 8 * haraka_beat_ms
  expect tab.texts(role(:status)) == ["Ragged."]
}

test "a paused phrase starts again from the signal that the last one earned" {
  set_time_limit(120s)
  (misses, signal) = each((0, trumpet), (2, single_cup))
  tab = set_off_unguided()
  for _ in 1..=4 { echo(tab) }
  echo(tab, misses)
  sixth = cart_strikes()
  listen_until(sixth[sixth.size / 2].at)
  press_all(tab, "escape space")
  expect last_signal() == signal
  expect cart_strikes().map(it => it.pitch) == sixth.map(it => it.pitch)
  expect cart_strikes()[0].at > music_time()
}
