// What becomes of the steps that are still coming when a chase, a try or a showing stops.
import test_tabs { BrowserTab, css, wait }
import ./audio/speaker { Speaker }
import ./ears { FakeSpeaker, SoundCard, last_said, let_pass, music_time }
import ./expected { chase_cut, haraka_beat_ms }
import ./player {
  Tap, after_keys, caption, echo, is_told, open_at_haraka, press_all, saved_delay, steps_due,
}
import ./thumbs { Device, Spot, desktop, open_on, places_of, sideways, spot_in, upright }

with test_tabs, Speaker, SoundCard = FakeSpeaker()

fn spots_on_pads(tab: BrowserTab, down: F64 = 0.5) -> List<Spot> {
  tab.bounding_boxes(css(".pad")).map(box => spot_in(box, down))
}

fn step_on(tab: BrowserTab, device: Device, pads: [Spot], steps: [Tap]) {
  for step in steps {
    let_pass(step.at - music_time())
    device.press_at(tab, pads[if step.is_left { 0 } else { 1 }])
  }
}

// The sound is back at once, and the page hears of the cut at its next frame.
fn cut_briefly() {
  SoundCard.cut()
  SoundCard.restore()
  wait(250ms)
}

fn expect_pads_for(tab: BrowserTab, ms: Int, then: Str) {
  let_pass(ms - 1)
  expect tab.count(css(".pad")) == 2 and not tab.is_visible(then)
  wait(1ms)
  expect tab.count(css(".pad")) == 0 and tab.is_visible(then)
}

test "the steps that follow a cut leave the chase paused" {
  set_time_limit(120s)
  (device, down) = each((upright, 0.5), (upright, 0.75), (sideways, 0.5))
  tab = open_on(device)
  press_all(tab, "l space")
  echo(tab, lag: saved_delay)
  (pads, steps) = (spots_on_pads(tab, down), steps_due(lag: saved_delay))
  step_on(tab, device, pads, steps[..2])
  cut_briefly()
  step_on(tab, device, pads, steps[2..])
  expect is_told(tab, chase_cut)
  expect_pads_for(tab, 2000, then: "Carry on")
  tab.tap("Carry on")
  expect is_told(tab, "Two bars behind. Listen.") and tab.texts(css("#score")) == ["140"]
}

test "a late echo leaves the try's verdict, marks and phrase alone" {
  set_time_limit(120s)
  (device, beats_late) = each((upright, 2), (upright, 4), (sideways, 2))
  tab = open_on(device)
  for button in ["Rehearse", "Try it"] { tab.tap(button) }
  said = Speaker.say.calls.size
  step_on(
    tab,
    device,
    spots_on_pads(tab),
    steps_due(lag: saved_delay + beats_late * haraka_beat_ms),
  )
  expect_pads_for(tab, 2000, then: "Try it")
  expect is_told(tab, "Stumbled. You missed step 1.") and Speaker.say.calls.size == said + 1
  expect tab.texts(css(".charted strong")) == ["Two bars", "Phrase 1"]
  expect tab.texts(css(".chart .step"))[0] == "–"
  tab.tap("Try it")
  expect is_told(tab, "Listen, then echo.")
}

test "tapping along with the unison, and for five seconds more, leaves the results up" {
  set_time_limit(120s)
  tab = open_at_haraka()
  tab.press("space")
  for _ in 0..14 { echo(tab, lag: saved_delay) }
  var beats = 0, beats_after = 0
  while beats_after * haraka_beat_ms < 5000 {
    let_pass(haraka_beat_ms)
    tab.click(if beats % 2 == 0 { "Left foot" } else { "Right foot" })
    beats += 1
    if last_said() != "Caught it!" { beats_after += 1 }
  }

  expect_pads_for(tab, 2000, then: "Run again")
  expect caption(tab).starts_with("112 of 112 steps, for 11,480 points.")
}

test "the keys don't wait for the pads, and nor do the buttons after Stop or Pause" {
  tab = after_keys("r space")
  echo(tab, lag: saved_delay)
  while last_said() != "Strong. Clean." { wait(50ms) }
  wait(100ms)
  tab.press("space")
  expect is_told(tab, "Listen, then echo.")
  tab.click("Stop")
  expect tab.is_visible("Try it")
  press_all(tab, "escape space")
  wait(1s)
  tab.click("Pause")
  expect tab.is_visible("Carry on")
}

// `waiting` is the button that follows a stop, and `ended` the one that follows the music's end.
table Play | keys: Str | waiting: Str | ended: Str  | last_words: Str {
  chase    | "space"   | "Carry on"   | "Run again" | "Space runs again"
  a_try    | "r space" | "Try it"     | "Try it"    | "No steps."
  showing  | "r s"     | "Try it"     | "Try it"    | "Space tries it."
}

// The ways that the play can stop, other than by the player's own key or button.
type Stop = cut | leaving | other_tab | music_ends

// Returns the button that should follow. The stop was a frame ago at most.
fn stop_unasked(tab: BrowserTab, play: Play, stop: Stop) -> Str {
  match stop {
    :cut => cut_briefly()
    :leaving => {
      tab.hide()
      tab.show()
    }
    // Muting doesn't stop a showing.
    :other_tab if play != :showing => {
      tab.store(:local, "settings", `{"is_dark": true, "is_muted": true}`)
    }
    :other_tab | :music_ends => {
      while not last_said().contains(play.last_words) { wait(250ms) }
      return play.ended
    }
  }

  play.waiting
}

type Gap = Int where 0 <= it < 1750
type Hold = Int where 0 <= it <= 3000
data Touch { is_left: Bool, after_ms: Gap, held_ms: Hold }

test "however the play stops unasked, the pads are feet until two seconds after the last touch" (
  play: Play,
  stop: Stop,
  touches: [Touch; 3],
) with Speaker, SoundCard = FakeSpeaker(speed: 30) {
  set_time_limit(120s)
  tab = after_keys(play.keys)
  button = stop_unasked(tab, play, stop)
  told = caption(tab)
  for touch in touches {
    wait(Duration.from_ms(touch.after_ms))
    played = Speaker.play.calls.size
    tab.press(if touch.is_left { "f" } else { "j" })
    tab.hover(if touch.is_left { "Left foot" } else { "Right foot" })
    by_key = Speaker.play.calls[played..].map(call => call.args.notes)
    tab.pointer_down()
    wait(Duration.from_ms(touch.held_ms))
    tab.pointer_up()
    expect Speaker.play.calls[played..].map(call => call.args.notes) == by_key + by_key
  }

  expect_pads_for(tab, 2000, then: button)
  expect caption(tab) == told
}

test "pads that aren't touched go two seconds after the stop, whatever the keys do meanwhile" {
  play = each(Play.chase, Play.a_try, Play.showing)
  tab = after_keys(play.keys)
  tab.click("Left foot")
  let_pass(1500)
  button = stop_unasked(tab, play, :leaving)
  let_pass(1000)
  press_all(tab, "f up m m l")
  expect is_told(tab, "Lights on.")
  expect_pads_for(tab, 1000, then: button)
}

test "a stop doesn't move the pads, in any window"
    with Speaker, SoundCard = FakeSpeaker(speed: 30) {
  set_time_limit(120s)
  (play, stop) = each((Play.chase, Stop.cut), (:chase, :music_ends), (:a_try, :music_ends))
  tab = open_on(each(upright, desktop))
  press_all(tab, "l {play.keys}")
  places = places_of(tab, css(".pad"))
  _ = stop_unasked(tab, play, stop)
  expect places_of(tab, css(".pad")) == places
}

test "the pads wait for both thumbs, even if the device takes one's touch away" {
  tab = open_on(upright)
  press_all(tab, "l space")
  tab.finger_down("Left foot", 20.0, 20.0, finger: 1)
  cut_briefly()
  tab.finger_down("Right foot", 20.0, 20.0, finger: 2)
  tab.finger_up(finger: 2)
  let_pass(3000)
  tab.cancel_touch()
  expect_pads_for(tab, 2000, then: "Carry on")
}

test "leaving the window during the unison gives the results at once, and their buttons later" {
  set_time_limit(120s)
  tab = open_at_haraka()
  tab.press("space")
  for _ in 0..14 { echo(tab, lag: saved_delay) }
  let_pass(4000)
  expect is_told(tab, "Caught it!")
  tab.hide()
  tab.show()
  expect is_told(
    tab,
    "112 of 112 steps, for 11,480 points. That's your best at this pace. "
      + "Space runs again, R rehearses, and Escape goes back.",
  )
  expect_pads_for(tab, 2000, then: "Run again")
}

test "R takes the waiting pads away at once, and rehearses the chase's worst phrase" {
  tab = open_at_haraka()
  tab.press("space")
  for misses in [0, 2] { echo(tab, misses, lag: saved_delay) }
  expect is_told(tab, "Ragged.")
  let_pass(1000)
  cut_briefly()
  let_pass(500)
  expect tab.count(css(".pad")) == 2
  tab.press("r")
  expect last_said().starts_with("Phrase 2, Moi Avenue, two bars behind.")
  expect tab.count(css(".pad")) == 0 and tab.is_visible("Try it")
}
