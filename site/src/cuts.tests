// What happens when the device cuts the sound, or is slow to start it.
import test_tabs { BrowserTab, css }
import ./audio/speaker { Speaker }
import ./ears {
  FakeSpeaker, SoundCard, cart_strikes, last_music, last_said, last_signal, let_pass, listen_until,
  music_time, wait_until,
}
import ./expected { chase_cut, going_back, three_cups }
import ./player {
  after_keys, echo, is_told, open_at_haraka, press_all, saved_delay, steps_due, take_steps,
  tap_along,
}

with test_tabs, Speaker, SoundCard = FakeSpeaker()

const check_cut = "The sound stopped, so nothing has changed. Space tries again."

// Takes each step of the latest phrase that's due by `time`.
fn run_until(tab: BrowserTab, time: Int) {
  take_steps(tab, steps_due(lag: saved_delay).filter(it => it.at <= time))
  wait_until(time)
}

test "a cut pauses the chase until Space, which takes the whole phrase again" {
  tab = open_at_haraka()
  tab.press("space")
  echo(tab, lag: saved_delay)
  second = cart_strikes()
  run_until(tab, steps_due(lag: saved_delay)[1].at)
  expect tab.texts(css("#score")) == ["180"]
  hushes = Speaker.hush.calls.size
  SoundCard.cut()
  let_pass(1000)
  expect is_told(tab, chase_cut) and Speaker.hush.calls.size == hushes + 1

  SoundCard.restore()
  tab.press("f")
  let_pass(10_000)
  expect is_told(tab, chase_cut) and tab.is_visible("Carry on")

  tab.press("space")
  expect is_told(tab, "Two bars behind. Listen.") and tab.texts(css("#score")) == ["140"]
  expect last_signal() == three_cups
  expect last_music().count(it => it.voice == :bell) == 2
  expect cart_strikes().map(it => it.pitch) == second.map(it => it.pitch)
  echo(tab, lag: saved_delay)
  expect is_told(tab, "Closer! One bar.") and tab.texts(css("#score")) == ["280"]
}

// From Space until just before the first phrase's verdict.
type IntoPhrase = Int where 1 <= it <= 12_700
type CutLength = Int where 1 <= it <= 5000

test "no cut costs a slip or any ground, whenever it comes and however short it is" (
  into_ms: IntoPhrase,
  length_ms: CutLength,
  is_drumming: Bool,
) {
  set_time_limit(120s)
  tab = open_at_haraka()
  tab.press("space")
  first = cart_strikes()
  run_until(tab, music_time() + into_ms)
  SoundCard.cut()
  if is_drumming { press_all(tab, "f j f") }

  let_pass(length_ms)
  SoundCard.restore()
  let_pass(1000 - length_ms)
  expect is_told(tab, chase_cut)

  tab.press("space")
  expect cart_strikes().map(it => it.pitch) == first.map(it => it.pitch)
  expect last_music().all(it => it.at > music_time())
  echo(tab, lag: saved_delay)
  expect is_told(tab, "Gaining.") and tab.texts(css("#score")) == ["140"]
}

test "a cut that the browser doesn't report is noticed within a second too" {
  is_measuring = each(false, true)
  tab = open_at_haraka()
  if is_measuring { tab.press("d") }
  tab.press("space")
  let_pass(9000)
  SoundCard.freeze()
  let_pass(1000)
  expect is_told(tab, if is_measuring { check_cut } else { chase_cut })
}

test "sound that takes two seconds to start isn't a cut" {
  tab = open_at_haraka()
  SoundCard.cut()
  tab.press("space")
  let_pass(2000)
  SoundCard.restore()
  echo(tab, lag: saved_delay)
  expect is_told(tab, "Gaining.") and tab.texts(css("#score")) == ["140"]
}

test "sound that hasn't started three seconds after Space is a cut, each time" {
  is_measuring = each(false, true)
  words = if is_measuring { check_cut } else { chase_cut }
  tab = open_at_haraka()
  if is_measuring { tab.press("d") }
  SoundCard.cut()
  for _ in 0..2 {
    tab.press("space")
    let_pass(2900)
    expect not is_told(tab, words)
    let_pass(350)
    expect is_told(tab, words)
  }

  tab.press("escape")
  expect is_told(tab, going_back)
}

test "a cut during the unison skips to the results, and the best score is kept" {
  set_time_limit(120s)
  tab = open_at_haraka()
  tab.press("space")
  for _ in 0..14 { echo(tab, lag: saved_delay) }
  let_pass(5000)
  expect is_told(tab, "Caught it!")
  SoundCard.cut()
  let_pass(1000)
  expect last_said().starts_with("112 of 112 steps, for 11,480 points.")
  expect tab.texts(css("h1")) == ["You caught the cart!"]
  tab.press("escape")
  expect tab.texts(css(".best")) == ["Best 11,480"]
}

test "a cut ends the sound check, drops the rest of its knocks and keeps the old delay" {
  knocks_heard = each(1, 10, 12)
  length_ms = each(10, 1000)
  tab = after_keys("d space")
  tap_along(tab, last_music()[..knocks_heard])
  hushes = Speaker.hush.calls.size
  SoundCard.cut()
  let_pass(length_ms)
  SoundCard.restore()
  let_pass(1000 - length_ms)
  expect is_told(tab, check_cut) and Speaker.hush.calls.size == hushes + 1
  listen_until(music_time() + 11_000)
  expect is_told(tab, check_cut) and tab.value("Extra milliseconds") == "70"
}

test "a cut in a rehearsal's sound check leaves the way back to the phrase" {
  tab = after_keys("r up g d space")
  tap_along(tab, last_music()[..10])
  SoundCard.cut()
  let_pass(250)
  expect is_told(tab, check_cut) and tab.value("Extra milliseconds") == "70"
  expect tab.is_visible("Measure it") and tab.is_visible("Back to the phrase")
  expect not tab.is_visible("Back to the start")
  tab.press("escape")
  expect is_told(tab, "Phrase 2, Moi Avenue, one bar behind. Space tries it.")
}

test "a cut stops a try unjudged, whether or not it's reported, and the next starts afresh" {
  // The last of these is after a chase's verdict, and just before a try's.
  into_ms = each(1000, 9500, 13_500)
  is_reported = each(true, false)
  tab = after_keys("r space")
  run_until(tab, music_time() + into_ms)
  (hushes, plays) = (Speaker.hush.calls.size, Speaker.play.calls.size)
  if is_reported { SoundCard.cut() } else { SoundCard.freeze() }

  // With longer waits, the frame that ends the try would read clocks from before the freeze.
  for _ in 0..20 { let_pass(50) }
  SoundCard.restore()
  let_pass(14_000)
  expect is_told(tab, "The sound stopped. Space tries again.")
  expect (Speaker.hush.calls.size, Speaker.play.calls.size) == (hushes + 1, plays)

  tab.press("space")
  echo(tab, lag: saved_delay)
  let_pass(750)
  expect is_told(tab, "Strong. Clean.")
}

test "a cut stops a showing" {
  tab = after_keys("r s")
  let_pass(6000)
  SoundCard.cut()
  let_pass(250)
  expect is_told(tab, "The sound stopped. Space tries again.")
}
