// What a player learns between phrases with the spoken guide off.
import test_tabs { BrowserTab, css, role }
import ./audio/speaker { Speaker }
import ./audio/voices { Voice }
import ./ears { FakeSpeaker, echo, gap_by_ear, last_signal, open_game }

with test_tabs, Speaker = FakeSpeaker()

// Route 42 is in F minor, and these tests take it at Haraka.
const beat_ms = 560
const single_cup: List<(Voice, Int)> = [(:cups, 77)]

fn set_off_unguided() -> BrowserTab {
  tab = open_game("/?route=42")
  for key in ["p", "v", "space"] { tab.press(key) }
  tab
}

test "a beat behind, a strong phrase doesn't sound like a ragged one" {
  set_time_limit(120s)
  tab = set_off_unguided()
  for _ in 1..=4 { echo(tab) }
  for _ in 5..=7 {
    echo(tab)
    expect tab.has_text(role(:status), "Stay with it.") and gap_by_ear() == beat_ms
    expect last_signal() != single_cup
  }

  echo(tab, misses: 2)
  expect tab.texts(role(:status)) == ["Ragged."] and gap_by_ear() == beat_ms
  expect last_signal() == single_cup
  expect tab.texts(css("#lead")) == ["One beat"]
}
