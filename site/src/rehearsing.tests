import test_tabs { BrowserTab, css }
import ./audio/note { Note }
import ./audio/voices { Voice }
import ./ears {
  FakeSpeaker, Sent, cart_strikes, from_zero, gap_by_ear, last_music, last_played, last_said,
  listen_until, music_time, sent_so_far, stall_a_frame, wait_until,
}
import ./expected {
  falling_flute, going_back, haraka_two_bars_ms, pole_pole_two_bars_ms, single_cup, three_cups,
}
import ./player {
  Tap, after_keys, caption, echo, is_told, press_all, saved_delay, steps_due, take_steps, tap_along,
}

with test_tabs, Speaker = FakeSpeaker()

const try_d = "If you felt in time, D measures your speaker's delay."

const rehearsal_keys = "Space tries it, and S shows you. Up and down change the phrase, and G the "
  + "gap. D is the delay, V the guide and L the lights. Escape goes back."

// A key, and its time from the first step's.
type Keystroke = (Text, Int)

const first_phrase: List<Keystroke> = [
  ("f", 0), ("f", 280), ("j", 560), ("j", 1120), ("j", 2240), ("j", 3080), ("f", 3360),
]

// Makes these taps in the try that has just begun, and waits out the runner's two bars.
fn play(tab: BrowserTab, taps: [Keystroke], lag: Int = 0) {
  pulse = last_music().filter(note => note.voice == :shaker)
  first = steps_due(lag: saved_delay)[0].at
  steps = taps.map(((key, time)) => Tap { at: first + time + lag, is_left: key == "f" })
  take_steps(tab, steps.sorted_by(step => step.at))
  wait_until(first + 16 * (pulse[1].at - pulse[0].at))
  listen_until(music_time() + 250)
}

fn verdict_signal() -> List<(Voice, Int)> { last_played().map(note => (note.voice, note.pitch)) }

test "a try sounds like the chase's phrase, and no verdict moves the gap or scores" {
  tab = after_keys("space")
  in_chase = from_zero(last_music())
  press_all(tab, "escape escape")
  saved = tab.stored(:local, "settings")
  tab.press("r")
  expect is_told(tab, "Phrase 1, Moi Avenue, two bars behind. {rehearsal_keys}")
  for _ in 0..3 {
    tab.press("space")
    expect from_zero(last_music()) == in_chase and last_music().count(it => it.voice == :bell) == 2
    two_bars_end = cart_strikes()[0].at + 2 * haraka_two_bars_ms
    play(tab, first_phrase)
    expect is_told(tab, "Strong. Clean.") and verdict_signal() == three_cups
    expect last_played()[0].at >= two_bars_end
  }

  sent = sent_so_far()
  listen_until(music_time() + 60_000)
  expect sent_so_far() == sent and tab.stored(:local, "settings") == saved
  tab.press("escape")
  expect is_told(tab, going_back) and tab.count(css(".best")) == 0
}

test "a verdict has its signal, and names the earliest slip" {
  steps = first_phrase
  tries: List<(List<Keystroke>, List<(Voice, Int)>, Text)> = [
    (steps[..2] + steps[3..], three_cups, "Strong. You missed step 3."),
    (steps[..2] + [("j", 710)] + steps[3..], three_cups, "Strong. Step 3 was late."),
    (steps[..2] + [("j", 410)] + steps[3..], three_cups, "Strong. Step 3 was early."),
    (steps + [("j", 1680)], three_cups, "Strong. An extra tap after step 4."),
    (steps + [("j", -200)], three_cups, "Strong. An extra tap before step 1."),
    (
      steps[..1] + [("j", 280)] + steps[2..4] + steps[5..],
      single_cup,
      "Ragged. Step 2 was the other foot.",
    ),
    ([], falling_flute, "Stumbled. No steps. Tap F for low notes, and J for high."),
  ]

  tab = after_keys("r")
  for (taps, signal, told) in tries {
    tab.press("space")
    play(tab, taps)
    expect is_told(tab, told) and verdict_signal() == signal
  }
}

test "at Pole pole, either foot is clean" {
  tab = after_keys("p p r space")
  strikes = cart_strikes()
  expect strikes.any(it => it.pan > 0) and gap_by_ear() == pole_pole_two_bars_ms
  play(tab, strikes.map(it => ("f", it.at - strikes[0].at)))
  expect is_told(tab, "Strong. Clean.")
}

test "the right rhythm at the wrong time is told by how much" {
  tab = after_keys("r")
  for (lag, told) in [
    (45, "Strong. Clean."),
    (46, "Strong. Right rhythm, but 50 milliseconds late. {try_d}"),
    (-60, "Strong. Right rhythm, but 60 milliseconds early."),
    (300, "Stumbled. Right rhythm, but 300 milliseconds late. {try_d}"),
    (840, "Stumbled. Right rhythm, but 840 milliseconds late. {try_d}"),
  ] {
    tab.press("space")
    play(tab, first_phrase, lag)
    expect is_told(tab, told)
  }

  press_all(tab, "g g space")
  play(tab, first_phrase, lag: -560)
  expect is_told(tab, "Stumbled. Right rhythm, but a beat early.")
}

test "the phrase and the gap wrap round, and are named" {
  tab = after_keys("r")
  for (key, told) in [
    ("down", "Phrase 16, The Old Port, two bars behind."),
    ("g", "Phrase 16, The Old Port, one bar behind."),
    ("g", "Phrase 16, The Old Port, one beat behind."),
    ("g", "Phrase 16, The Old Port, three bars behind."),
    ("up", "Phrase 1, Moi Avenue, three bars behind."),
  ] {
    tab.press(key)
    expect is_told(tab, told)
  }

  expect Speaker.play.calls.is_empty()
}

test "a showing is a try with a faultless echo, which no tap changes and no verdict follows" {
  tab = after_keys("r down g g space")
  (tried, strikes, zero) = (from_zero(last_music()), cart_strikes(), last_music()[0].at)
  var own_steps = List<Note>()
  for step in steps_due(lag: saved_delay) {
    take_steps(tab, [step])
    at = step.at - saved_delay - zero
    own_steps.append(last_played().map(note => Note { ..note, at }))
  }

  expect strikes.size == 8 and gap_by_ear() == 560 and tried.any(it => it.voice == :horn)
  expect own_steps.count(it => it.voice == :marimba) == 8

  press_all(tab, "escape s")
  [.., music, steps] = Speaker.play.calls.map(call => call.args.notes) else panic("it's silent")
  expect from_zero(music) == tried
  expect steps == own_steps.map(note => Note { ..note, at: note.at + music[0].at })

  sent = sent_so_far()
  wait_until(steps[0].at + saved_delay)
  press_all(tab, "f j f g up s d space")
  tab.click("Left foot")
  listen_until(steps[0].at + 4000)
  expect sent_so_far() == sent and tab.count(css(".flash")) == 0
  listen_until(music_time() + 1000)
  expect is_told(tab, "Space tries it.") and sent_so_far() == Sent { ..sent, says: sent.says + 1 }
}

test "Escape or leaving the window stops a showing" {
  tab = after_keys("r s")
  listen_until(music_time() + 6000)
  hushes = Speaker.hush.calls.size
  if each(true, false) { tab.press("escape") } else { tab.hide() }
  expect is_told(tab, "Stopped. Space tries again.") and Speaker.hush.calls.size == hushes + 1
}

test "a browser that can't make sound says so, and starts no try or showing" {
  tab = after_keys("r")
  Speaker.clocks.answer_next(none)
  tab.press(each("space", "s"))
  expect is_told(tab, "This browser can't make sound, and the game needs it.")
  expect tab.is_visible("Try it") and Speaker.play.calls.is_empty()
}

test "only the feet, Escape and M act in a try, and stopping it gives no verdict" {
  tab = after_keys("r space")
  sent = sent_so_far()
  press_all(tab, "g up down s d r v l space")
  expect sent_so_far() == sent
  take_steps(tab, steps_due(lag: saved_delay)[..2])
  if each(true, false) {
    tab.press("escape")
  } else {
    tab.hide()
    tab.show()
  }

  listen_until(music_time() + 20_000)
  expect is_told(tab, "Stopped. Space tries again.")
  expect sent_so_far()
    == Sent { hushes: sent.hushes + 1, plays: sent.plays + 2, says: sent.says + 1 }
  tab.press("space")
  play(tab, first_phrase)
  expect is_told(tab, "Strong. Clean.")
}

test "a tap that's made while a frame is held up still reaches the coach" {
  tab = after_keys("r space")
  last = steps_due(lag: saved_delay)[6].at
  wait_until(last + 500)
  stall_a_frame(60_000)
  tab.press("f")
  listen_until(last + 1500)
  expect is_told(tab, "Stumbled. You missed step 1.")
}

test "the coach points to a slow speaker, and D mends that without leaving the phrase" {
  tab = after_keys("r up space")
  echo(tab, lag: 270)
  listen_until(music_time() + 500)
  expect is_told(tab, "Stumbled. Right rhythm, but 200 milliseconds late. {try_d}")
  tab.press("d")
  tab.type("Extra milliseconds", "270")
  if each(true, false) { tab.press("escape") } else { tab.click("Back to the phrase") }
  expect is_told(
    tab,
    "Allowing for 270 milliseconds. Phrase 2, Moi Avenue, two bars behind. Space tries it.",
  )
  tab.press("space")
  echo(tab, lag: 270)
  listen_until(music_time() + 500)
  expect is_told(tab, "Strong. Clean.")
}

test "the delay can be measured from a rehearsal, and going back ends the sound check" {
  (knocks, delay) = each((12, "200"), (4, "70"))
  tab = after_keys("r down g d space")
  tap_along(tab, last_music()[..knocks])
  listen_until(music_time() + 1000)
  hushes = Speaker.hush.calls.size
  tab.press("escape")
  listen_until(music_time() + 11_000)
  expect is_told(tab, "Phrase 16, The Old Port, one bar behind. Space tries it.")
  expect Speaker.hush.calls.size == hushes + 1

  // From the first screen, it still goes back there.
  press_all(tab, "escape d")
  expect tab.value("Extra milliseconds") == delay
  tab.press("escape")
  expect is_told(tab, going_back)
}

test "the guide and the lights work between tries, and the caption carries on" {
  tab = after_keys("r l")
  expect is_told(tab, "Lights on.") and tab.count(css(".scene")) == 1
  press_all(tab, "v space")
  play(tab, first_phrase)
  expect last_said() == "Spoken guide off." and caption(tab) == "Strong. Clean."
}

test "R takes a paused chase's worst phrase, and the next chase is none the worse" {
  set_time_limit(120s)
  tab = after_keys("space")
  opening = from_zero(last_music())
  for misses in [0, 0, 2, 3, 3] { echo(tab, misses, lag: saved_delay) }
  press_all(tab, "escape r")
  expect is_told(tab, "Phrase 4, Digo Road, one bar behind. {rehearsal_keys}")
  if each(false, true) {
    tab.press("space")
    echo(tab, lag: saved_delay)
    listen_until(music_time() + 500)
    expect is_told(tab, "Strong. Clean.")
    press_all(tab, "g up s escape")
  }

  tab.press("escape")
  expect tab.count(css(".best")) == 0
  tab.press("space")
  expect tab.texts(css(".figures dd")) == ["Two bars", "Listen", "0"]
  expect from_zero(last_music()) == opening
  for _ in 0..14 { echo(tab, lag: saved_delay) }
  tab.press("escape")
  expect last_said().starts_with("112 of 112 steps, for 11,480 points.")

  // The first screen forgets the last rehearsal, and the best score outlasts another.
  press_all(tab, "r up g escape")
  expect tab.texts(css(".best")) == ["Best 11,480"]
  tab.press("r")
  expect last_said().starts_with("Phrase 1, Moi Avenue, two bars behind.")
}

test "a runner who never taps is pointed to R, which takes their worst phrase from the results" {
  set_time_limit(120s)
  tab = after_keys("space")
  var said = List<Text>()
  for _ in 0..16 {
    echo(tab, misses: 99, lag: saved_delay)
    said.push(last_said())
  }

  expect said[..4] == [
    "Stumbled. Three bars.",
    "Still three bars.",
    "Escape, then R, to rehearse. Digo Road.",
    "Still three bars.",
  ]
  expect said[4..15].all(it => it.starts_with("Still three bars."))
  listen_until(music_time() + 15_000)
  expect is_told(
    tab,
    "0 of 128 steps, for 0 points. Space runs again, R rehearses, and Escape goes back.",
  )
  if each(true, false) { tab.press("r") } else { tab.click("Rehearse") }
  expect last_said().starts_with("Phrase 7, Old Kilindini Road, three bars behind.")
}

test "with no phrase judged, a pause leads to the first" {
  tab = after_keys("space escape")
  tab.click("Rehearse")
  expect last_said().starts_with("Phrase 1, Moi Avenue, two bars behind.")
}

fn chart(tab: BrowserTab) -> Text { tab.texts(css(".chart .step, .chart .stray")).join("") }

test "the picture has the phrase's street and steps, and follows a change" {
  tab = after_keys("l r")
  expect chart(tab) == "FFJJJJF" and tab.texts(css(".chart .number")).join("") == "1234567"
  expect tab.attribute(css(".chart .step:nth-of-type(3)"), "transform") == "translate(72.0 458)"
  expect tab.is_visible(css(".stage.tusks")) and tab.is_visible("Moi Avenue")
  press_all(tab, "down g")
  expect tab.is_visible(css(".stage.quay")) and tab.is_visible("The Old Port")
  expect tab.texts(css(".charted strong")) == ["One bar", "Phrase 16"]
  tab.press("space")
  expect chart(tab) == cart_strikes().map(it => if it.pan < 0 { "F" } else { "J" }).join("")
  listen_until(cart_strikes()[0].at + 2240)
  expect tab.texts(css("#turn")) == ["Run!"]
  press_all(tab, "escape l")
  expect tab.count(css(".chart")) == 0
}

test "a try's marks stay up until the next try, showing or change" {
  set_time_limit(120s)
  tab = after_keys("r space")
  play(tab, first_phrase[..1] + [("j", 280), ("f", 1680)] + first_phrase[2..4] + first_phrase[5..])
  press_all(tab, "l v f d escape")
  listen_until(music_time() + 60_000)
  expect chart(tab) == "✓×✓✓–✓✓+"
  expect tab.attribute(css(".chart .stray"), "x") == "216.0"
  press_all(tab, each("space", "s", "g", "up down"))
  expect chart(tab) == "FFJJJJF"
}

test "a try that's stopped marks no step as missed" {
  tab = after_keys("r space")
  wait_until(steps_due(lag: saved_delay)[0].at)
  press_all(tab, "f escape l")
  expect chart(tab) == "✓FJJJJF"
}

fn expect_in_view(tab: BrowserTab, buttons: Int, width: Int, height: Int) {
  expect tab.count(css("button")) == buttons and not tab.overflows_horizontally(css("html"))
  for box in tab.bounding_boxes(css("button, .chart, .caption, .runner, .cart")) {
    expect box.x >= 0.0 and box.x + box.width <= F64(width)
    expect box.y >= 0.0 and box.y + box.height <= F64(height)
  }

  (chart, caption) = (tab.bounding_box(css(".chart")), tab.bounding_box(css(".caption")))
  expect chart.y + chart.height <= caption.y
}

test "on a phone, every command has a button in view, even under the longest captions" {
  set_time_limit(120s)
  (width, height) = each((390, 700), (320, 568), (375, 553), (667, 320))
  tab = after_keys("l")
  tab.resize(width, height)
  tab.tap("Rehearse")
  expect_in_view(tab, 10, width, height)
  for label in ["Previous phrase", "Next phrase", "Next phrase", "Change gap", "Speaker delay"] {
    tab.tap(label)
  }

  tab.type("Extra milliseconds", "999")
  tab.tap("Back to the phrase")
  expect last_said().contains("70 milliseconds. Phrase 2, Moi Avenue, one bar behind.")
  expect_in_view(tab, 10, width, height)
  tab.tap("Try it")
  expect_in_view(tab, 4, width, height)
  for label in ["Left foot", "Right foot", "Stop", "Show me", "Stop", "Back to the start"] {
    tab.tap(label)
  }

  expect is_told(tab, going_back)
}
