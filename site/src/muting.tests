import test_tabs { BrowserTab, css, role }
import ./ears {
  FakeSpeaker, echo, from_zero, is_told, last_music, last_played, last_said, listen_until,
  music_time, open_at_haraka,
}
import ./rules/route

with test_tabs, Speaker = FakeSpeaker()

const muted_caption = "Muted. M brings the sound back."
const saved_delay = 70

fn press_all(tab: BrowserTab, keys: [Str]) {
  for key in keys { tab.press(key) }
}

fn after_keys(keys: [Str]) -> BrowserTab {
  tab = open_at_haraka()
  press_all(tab, keys)
  tab
}

fn caption(tab: BrowserTab) -> Text { tab.texts(css("#caption")).join("") }
fn is_speaker_muted() -> Bool { Speaker.set_muted.calls.last()?.args.is_muted else false }
fn has_just_muted(tab: BrowserTab) -> Bool { is_speaker_muted() and caption(tab) == muted_caption }
fn sent_so_far() -> (Int, Int) { (Speaker.play.calls.size, Speaker.say.calls.size) }

test "M silences the feet and the guide, and what was muted isn't played afterward" {
  tab = after_keys(["m"])
  expect has_just_muted(tab)
  press_all(tab, ["f", "j", "p"])
  expect caption(tab).starts_with("Mbio.") and sent_so_far() == (0, 0)
  tab.press("m")
  expect is_told(tab, "Sound on.") and not is_speaker_muted() and sent_so_far() == (0, 1)
  tab.press("f")
  expect last_played().map(it => it.pitch) == [55] and sent_so_far() == (1, 1)
}

test "the help lists M, which stops its reading and leaves it open" {
  tab = after_keys(["h"])
  expect last_said().contains("M: Mute.") and tab.has_text(css("dialog dl"), "Mute")
  tab.key_down("m")
  tab.key_repeat("m")
  tab.key_up("m")
  expect has_just_muted(tab) and tab.count(role(:dialog)) == 1
  press_all(tab, ["m", "p", "f"])
  expect last_said() == "Sound on." and tab.count(role(:dialog)) == 1
  press_all(tab, ["m", "escape"])
  expect has_just_muted(tab) and tab.count(role(:dialog)) == 0 and sent_so_far() == (0, 2)
}

test "the sound comes back without the spoken guide, if that was off" {
  tab = after_keys(["v", "m", "m", "f"])
  expect caption(tab) == "Sound on." and last_said() == "Spoken guide off."
  expect last_played().map(it => it.pitch) == [55] and not is_speaker_muted()
  tab.press("v")
  expect is_told(tab, "Spoken guide on.")
}

test "a muted unison runs on to its results, and the score is kept" {
  set_time_limit(120s)
  tab = after_keys(["space"])
  for _ in 0..14 { echo(tab, lag: saved_delay) }
  listen_until(last_music()[0].at + 2000)
  (sent, hushes) = (sent_so_far(), Speaker.hush.calls.size)
  press_all(tab, ["m", "f"])

  // Its notes aren't dropped, so M would bring back the rest of it.
  expect has_just_muted(tab) and Speaker.hush.calls.size == hushes
  listen_until(music_time() + 15_000)
  expect caption(tab).starts_with("112 of 112 steps, for 11,480 points.") and sent_so_far() == sent
  tab.reload()
  expect tab.texts(css(".best")) == ["Best 11,480"] and tab.has_text("Haraka", "Best")
}

test "muting a pause changes nothing of the chase that carries on" {
  tab = after_keys(["space"])
  echo(tab, lag: saved_delay)
  press_all(tab, ["escape", "space"])
  unmuted = from_zero(last_music())
  press_all(tab, ["escape", "m", "m", "space"])
  expect from_zero(last_music()) == unmuted and not is_speaker_muted()
  expect is_told(tab, "Two bars behind. Listen.") and tab.texts(css("#score")) == ["140"]
  echo(tab, lag: saved_delay)
  expect is_told(tab, "Closer! One bar.")
}

test "a muted rehearsal is captioned, and gives an ordinary try once the sound is back" {
  tab = after_keys(["r", "m"])
  expect has_just_muted(tab)
  tab.press("up")
  expect caption(tab) == "Phrase 2, Moi Avenue, two bars behind." and sent_so_far() == (0, 1)
  press_all(tab, ["m", "space"])
  expect ears.cart_strikes().map(it => it.pitch)
    == route.compose(42, :run).phrases[1].hits.map(it => it.pitch)
  echo(tab, lag: saved_delay)
  listen_until(music_time() + 500)
  expect is_told(tab, "Strong. Clean.")
}

test "muting is remembered, and older settings are kept and aren't muted" {
  kept = `"pace":"run","extra_delay":70,"has_voice":false,"is_dark":true`
  best = `"best_by_pace":{"run":11480,"jog":7}`
  tab = ears.open_game("/?route=42")
  tab.store(:local, "settings", "\{{kept},{best}}")
  tab.reload()
  expect caption(tab).starts_with("Sound on. Try your feet") and not is_speaker_muted()
  for is_muted in [true, false] {
    tab.press("m")
    changes = Speaker.set_muted.calls.size
    tab.reload()
    expect tab.stored(:local, "settings") == "\{{kept},\"is_muted\":{is_muted},{best}}"
    expect tab.texts(css(".best")) == ["Best 7", "Best 11,480"]
    if is_muted {
      expect has_just_muted(tab) and Speaker.set_muted.calls.size == changes + 1
    } else {
      expect caption(tab).starts_with("Sound on. Try your feet") and not is_speaker_muted()
    }
  }
}

test "M only types in a field, and counts once however long it's held" {
  (keys, field) = each((["l"][..], "Route"), (["d"][..], "Extra milliseconds"))
  tab = after_keys(keys)
  tab.press_in(field, "m")
  expect tab.value(field).has('m') and Speaker.set_muted.calls.is_empty()
  tab.press("enter")
  tab.key_down("m")
  for _ in 0..61 { tab.key_repeat("m") }
  tab.key_up("m")
  expect has_just_muted(tab) and Speaker.set_muted.calls.size == 1
}

test "another tab follows the setting, and only the one that was pressed speaks" {
  first = after_keys(["r"])
  second = ears.open_game()
  second.press("m")
  expect has_just_muted(first) and has_just_muted(second) and Speaker.set_muted.calls.size == 2
  first.press("m")
  expect caption(first) == "Sound on." and caption(second) == "Sound on."
  expect Speaker.set_muted.calls.size == 4 and sent_so_far() == (0, 2)
}

test "M works when nothing can be saved" {
  tab = open_at_haraka()
  tab.set_storage_full(true)
  press_all(tab, ["m", "f"])
  expect has_just_muted(tab) and sent_so_far() == (0, 0)
  tab.press("m")
  expect last_said() == "Sound on." and not is_speaker_muted()
}
