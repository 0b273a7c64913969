import test_tabs { BrowserTab, css, role }
import ./ears {
  FakeSpeaker, Sent, cart_strikes, from_zero, is_speaker_muted, last_music, last_played, last_said,
  let_pass, listen_until, music_time, sent_so_far, wait_until,
}
import ./expected { haraka_two_bars_ms, muted_caption, sound_needed }
import ./player {
  after_keys, caption, echo, is_told, open_game, press_all, saved_delay, shows_muted, tap_along,
}
import ./rules/route

with test_tabs, Speaker = FakeSpeaker()

fn has_just_muted(tab: BrowserTab) -> Bool {
  is_speaker_muted() and shows_muted(tab) and caption(tab) == muted_caption
}

test "M silences the feet and the guide, and what was muted isn't played afterward" {
  tab = after_keys("m")
  expect has_just_muted(tab)
  press_all(tab, "f j p")
  expect caption(tab).starts_with("Mbio.") and sent_so_far() == Sent { hushes: 1 }
  tab.press("m")
  expect is_told(tab, "Sound on.")
    and not is_speaker_muted()
    and sent_so_far() == Sent { hushes: 1, says: 1 }
  tab.press("f")
  expect last_played().map(it => it.pitch) == [55]
    and sent_so_far() == Sent { hushes: 1, plays: 1, says: 1 }
}

test "the help lists M, which stops its reading and leaves it open" {
  tab = after_keys("h")
  expect last_said().contains("M: Mute.") and tab.has_text(css("dialog dl"), "Mute")
  tab.key_down("m")
  tab.key_repeat("m")
  tab.key_up("m")
  expect has_just_muted(tab) and tab.count(role(:dialog)) == 1
  press_all(tab, "m p f")
  expect last_said() == "Sound on." and tab.count(role(:dialog)) == 1
  press_all(tab, "m escape")
  expect has_just_muted(tab)
    and tab.count(role(:dialog)) == 0
    and sent_so_far() == Sent { hushes: 2, says: 2 }
}

test "the sound comes back without the spoken guide, if that was off" {
  tab = after_keys("v m m f")
  expect caption(tab) == "Sound on." and last_said() == "Spoken guide off."
  expect last_played().map(it => it.pitch) == [55] and not is_speaker_muted()
  tab.press("v")
  expect is_told(tab, "Spoken guide on.")
}

test "a muted unison runs on to its results, and the score is kept" {
  set_time_limit(120s)
  tab = after_keys("space")
  for _ in 0..14 { echo(tab, lag: saved_delay) }
  listen_until(last_music()[0].at + 2000)
  sent = sent_so_far()
  press_all(tab, "m f")

  // Its notes aren't dropped, so M would bring back the rest of it.
  expect has_just_muted(tab) and sent_so_far() == sent
  listen_until(music_time() + 15_000)
  expect caption(tab).starts_with("112 of 112 steps, for 11,480 points.") and sent_so_far() == sent
  tab.press("space")
  expect caption(tab) == sound_needed and tab.is_visible("Run again") and shows_muted(tab)
  tab.reload()
  expect tab.texts(css(".best")) == ["Best 11,480"] and tab.has_text("Haraka", "Best")
}

test "muting a pause changes nothing of the chase that carries on" {
  tab = after_keys("space")
  echo(tab, lag: saved_delay)
  press_all(tab, "escape space")
  unmuted = from_zero(last_music())
  press_all(tab, "escape m m space")
  expect from_zero(last_music()) == unmuted and not is_speaker_muted()
  expect is_told(tab, "Two bars behind. Listen.") and tab.texts(css("#score")) == ["140"]
  echo(tab, lag: saved_delay)
  expect is_told(tab, "Closer! One bar.")
}

test "a muted rehearsal is captioned, and gives an ordinary try once the sound is back" {
  tab = after_keys("r m")
  expect has_just_muted(tab)
  tab.press("up")
  expect caption(tab) == "Phrase 2, Moi Avenue, two bars behind."
    and sent_so_far() == Sent { hushes: 1, says: 1 }
  press_all(tab, "m space")
  expect cart_strikes().map(it => it.pitch)
    == route.compose(42, :run).phrases[1].hits.map(it => it.pitch)
  echo(tab, lag: saved_delay)
  listen_until(music_time() + 500)
  expect is_told(tab, "Strong. Clean.")
}

test "muting is remembered, and older settings are kept and aren't muted" {
  kept = `"pace":"run","extra_delay":70,"has_voice":false,"is_dark":true`
  best = `"best_by_pace":{"run":11480,"jog":7}`
  tab = open_game("/?route=42")
  tab.store(:local, "settings", "\{{kept},{best}}")
  tab.reload()
  expect caption(tab).starts_with("Sound on. Try your feet") and not is_speaker_muted()
  for is_muted in [true, false] {
    tab.press("m")
    changes = Speaker.set_muted.calls.size
    tab.reload()
    expect tab.stored(:local, "settings") == "\{{kept},\"is_muted\":{is_muted},{best}}"
    expect tab.texts(css(".best")) == ["Best 7", "Best 11,480"]
    if is_muted {
      expect has_just_muted(tab) and Speaker.set_muted.calls.size == changes + 1
    } else {
      expect caption(tab).starts_with("Sound on. Try your feet") and not is_speaker_muted()
    }
  }
}

test "M only types in a field, and counts once however long it's held" {
  (keys, field) = each(("l", "Route"), ("d", "Extra milliseconds"))
  tab = after_keys(keys)
  tab.press_in(field, "m")
  expect tab.value(field).has('m') and Speaker.set_muted.calls.is_empty()
  tab.press("enter")
  tab.key_down("m")
  for _ in 0..61 { tab.key_repeat("m") }
  tab.key_up("m")
  expect has_just_muted(tab) and Speaker.set_muted.calls.size == 1
}

test "another tab follows the setting, and only the one that was pressed speaks" {
  first = after_keys("r")
  second = open_game()
  second.press("m")
  expect has_just_muted(first) and has_just_muted(second) and Speaker.set_muted.calls.size == 2
  first.press("m")
  expect caption(first) == "Sound on." and caption(second) == "Sound on."
  expect Speaker.set_muted.calls.size == 4 and sent_so_far() == Sent { hushes: 2, says: 2 }
}

test "every screen has a button that does what M does" {
  keys = each("l", "space", "space escape", "d", "r", "r space", "r s", "r d")
  tab = after_keys(keys)
  expect not shows_muted(tab)
  tab.click("Mute")
  expect has_just_muted(tab)
  tab.click("Mute")
  expect is_told(tab, "Sound on.") and not shows_muted(tab) and not is_speaker_muted()
}

test "on a phone, the button adds no row to a rehearsal's options" {
  tab = test_tabs.open_blank_tab()
  tab.add_touch_screen()
  tab.visit("/?route=42")
  tab.resize(each(360, 390), 700)
  tab.press("r")
  tops = tab.bounding_boxes(css("footer button")).map(box => box.y)
  expect tops == List.filled(4, tops[0])
  tab.tap("Mute")
  expect has_just_muted(tab)
}

// By the key, or from another tab.
fn mute(tab: BrowserTab, is_from_outside: Bool) {
  if not is_from_outside { return tab.press("m") }
  tab.store(:local, "settings", `{"pace":"run","extra_delay":70,"is_dark":true,"is_muted":true}`)
}

test "muting pauses a chase at no cost, and the whole phrase is sounded before it's owed" {
  set_time_limit(120s)
  tab = after_keys("space")
  echo(tab, lag: saved_delay)
  second = cart_strikes()

  // In the cue, among the cart's knocks, and among the runner's steps.
  wait_until(second[1].at + each(-1000, 0, haraka_two_bars_ms + saved_delay))
  tab.press("f")
  sent = sent_so_far()
  is_from_outside = each(false, true)
  mute(tab, is_from_outside)
  hushed = Sent { ..sent, hushes: sent.hushes + 1 }
  expect has_just_muted(tab) and sent_so_far() == hushed
  if is_from_outside { let_pass(2000) }
  expect tab.is_visible("Carry on")
  tab.press("space")
  listen_until(music_time() + 20_000)
  expect caption(tab) == sound_needed and sent_so_far() == hushed

  tab.press("m")
  listen_until(music_time() + 20_000)
  expect is_told(tab, "Sound on.") and Speaker.play.calls.size == sent.plays
  tab.press("space")
  expect cart_strikes().map(it => it.pitch) == second.map(it => it.pitch)
  expect last_music().all(it => it.at > music_time()) and tab.texts(css("#score")) == ["140"]
  echo(tab, lag: saved_delay)
  expect is_told(tab, "Closer! One bar.") and tab.texts(css("#score")) == ["280"]
}

test "muting stops a try unjudged" {
  tab = after_keys("r space")
  listen_until(cart_strikes()[2].at)
  sent = sent_so_far()
  mute(tab, is_from_outside: each(false, true))
  listen_until(music_time() + 20_000)
  expect has_just_muted(tab) and tab.is_visible("Try it")
  expect sent_so_far() == Sent { ..sent, hushes: sent.hushes + 1 }
}

test "muting ends a sound check, and keeps the old delay" {
  tab = after_keys(each("d space", "r d space"))
  tap_along(tab, last_music()[..11])
  mute(tab, is_from_outside: each(false, true))
  listen_until(music_time() + 5000)
  expect has_just_muted(tab) and tab.value("Extra milliseconds") == "70"
}

test "no chase, try or sound check starts while the game is muted" {
  (keys, button) = each(("l", "Run after it"), ("r", "Try it"), ("d", "Measure it"))
  tab = after_keys(keys)
  tab.press("m")
  sent = sent_so_far()
  if each(true, false) { tab.press("space") } else { tab.click(button) }
  listen_until(music_time() + 20_000)
  expect caption(tab) == sound_needed and tab.is_visible(button)
  expect is_speaker_muted() and sent_so_far() == sent
}

test "a showing goes on in silence, and keeps its notes for when the sound comes back" {
  tab = after_keys(each("r s m", "r m s"))
  sent = sent_so_far()
  listen_until(music_time() + 6000)
  expect is_speaker_muted() and tab.is_visible("Stop") and sent.plays == 2
  tab.press("m")
  expect not is_speaker_muted() and tab.is_visible("Stop")
  listen_until(music_time() + 8000)
  expect is_told(tab, "Space tries it.")
  expect Speaker.play.calls.size == 2 and Speaker.hush.calls.size == sent.hushes
}

test "a footstep that's ringing is dropped" {
  tab = after_keys("f m")
  expect has_just_muted(tab) and Speaker.hush.calls.size == 1
}

table Move | key: Str {
  mute     | "m"
  space    | "space"
  escape   | "escape"
  rehearse | "r"
  show     | "s"
  delay    | "d"
  help     | "h"
  voice    | "v"
  foot     | "f"
  linger   | ""
}

test "whatever is pressed, a muted game is silent, and M changes nothing else that's saved" (
  moves: [Move; 12],
) {
  set_time_limit(120s)
  tab = after_keys("v v")
  var is_muted = false
  for move in [Move.mute] + moves[..6] + [Move.mute] + moves[6..] {
    (sent, saved) = (sent_so_far(), tab.stored(:local, "settings") else "")
    if move == :linger { listen_until(music_time() + 5000) } else { tab.press(move.key) }
    if move == :mute {
      expect tab.stored(:local, "settings")
        == saved.replace("\"is_muted\":{is_muted}", "\"is_muted\":{not is_muted}")
      is_muted = not is_muted
      expect caption(tab) == (if is_muted { muted_caption } else { "Sound on." })
    }

    expect shows_muted(tab) == is_muted and is_speaker_muted() == is_muted
    if is_muted { expect Speaker.say.calls.size == sent.says }
    if is_muted and move != :show { expect Speaker.play.calls.size == sent.plays }
  }
}
