import test_tabs { css }
import ./ears {
  FakeSpeaker, cart_strikes, last_music, last_played, last_said, listen_until, music_time,
  wait_until,
}
import ./expected { haraka_two_bars_ms }
import ./player { caption, echo, open_game, press_all }

test "the cart can be caught by ear alone" with test_tabs, Speaker = FakeSpeaker() {
  set_time_limit(120s)
  tab = open_game()
  tab.press("p")
  tab.press("space")
  var said = List<Text>(), sizes = List<Int>()
  for _ in 0..14 {
    sizes.push(cart_strikes().size)
    echo(tab)
    said.push(last_said())
  }

  expect said[..2] == ["Gaining.", "Closer! One bar."]
  expect said[3..5] == ["Closer! One beat.", "Stay with it."]
  expect said[11..] == ["Stay with it. The Old Port.", "Reach for it!", "Caught it!"]

  // The results wait for the unison, which ends five bars after its cue.
  cued = last_music()[0].at
  listen_until(cued + 5 * 2240)
  expect last_said() == "Caught it!" and tab.count(css(".sunburst")) == 1
  listen_until(cued + 5 * 2240 + 2500)

  // Every step was spot on, and there were two phrases to spare.
  steps = sizes.sum()
  points =
    (20 * sizes[..2].sum() + 40 * sizes[2..4].sum() + 80 * sizes[4..].sum() + 4000).with_commas()
  expect last_said().starts_with("{steps} of {steps} steps, for {points} points. That's your best")
  expect tab.texts(css("h1")) == ["You caught the cart!"]
  tab.reload()
  expect tab.texts(css(".best")) == ["Best {points}"] and tab.has_text("Haraka", "Best")
}

test "the cart can be caught on one speaker, with only the pitch to tell the feet apart"
    with test_tabs, Speaker = FakeSpeaker() {
  set_time_limit(120s)
  tab = open_game()
  press_all(tab, "l v p p space")
  var steps = 0
  for _ in 0..14 {
    steps += cart_strikes().size
    echo(tab, is_mono: true)
  }

  expect caption(tab) == "Caught it!"
  tab.press("escape")
  expect caption(tab).starts_with("{steps} of {steps} steps")
}

test "steps are judged by when a slow speaker is heard"
    with test_tabs, Speaker = FakeSpeaker(latency: 140) {
  tab = open_game()
  tab.press("p")
  tab.press("space")
  echo(tab, lag: 140)
  expect last_said() == "Gaining."
  echo(tab, lag: -10)
  expect last_said() == "Stumbled. Three bars."
}

test "a busy page judges a key by when it went down"
    with test_tabs, Speaker = FakeSpeaker(busy: 160) {
  tab = open_game()
  tab.press("space")
  steps = cart_strikes().size
  echo(tab, lag: 160)
  expect tab.texts(css("#score")) == ["{20 * steps}"]
}

test "a step appears under the cart as it sounds, and slides to the runner"
    with test_tabs, Speaker = FakeSpeaker() {
  tab = open_game()
  tab.press("p")
  tab.press("space")
  sounded = cart_strikes()[0].at
  listen_until(sounded - 260)
  expect tab.count(css(".step")) == 0
  listen_until(sounded)
  expect tab.attribute(css(".cart"), "transform") == "translate(940 430)"

  // It has 700 pixels to cover in two bars, which are 4,480 ms.
  for later in [300, 2000, 4200] {
    listen_until(sounded + later)
    x = 940.0 - 700.0 * F64(music_time() - sounded) / 4480.0
    expect tab.attribute(css(".footing + .step"), "transform") == "translate({x.to_fixed(1)} 495)"
  }

  wait_until(sounded + haraka_two_bars_ms)
  tab.press("f")
  letters = cart_strikes()[1..].map(it => if it.pan < 0 { "F" } else { "J" })
  expect tab.texts(css(".step")).join("") == "✓{letters.join("")}"
}

test "the scenery changes at the corner" with test_tabs, Speaker = FakeSpeaker() {
  tab = open_game()
  tab.press("space")
  for _ in 0..2 { echo(tab) }
  listen_until(cart_strikes()[0].at)
  expect tab.is_visible(css(".stage.tusks"))
  echo(tab)
  listen_until(cart_strikes()[0].at)
  expect tab.is_visible(css(".stage.market"))
}

test "a runner who stops loses the cart, keeps their best, and can run again"
    with test_tabs, Speaker = FakeSpeaker() {
  set_time_limit(120s)
  tab = open_game()
  tab.store(:local, "settings", `{"best_by_pace": {"jog": 1234}}`)
  tab.press("space")
  var sizes = List<Int>()
  for phrase in 0..16 {
    sizes.push(cart_strikes().size)
    echo(tab, misses: if phrase == 0 { 0 } else { 99 })
  }

  expect last_said() == "It's over the edge!" and tab.count(css(".splash")) == 1
  tab.press("escape")
  expect last_said().starts_with(
    "{sizes[0]} of {sizes.sum()} steps, for {20 * sizes[0]} points. Your best is 1,234."
  )
  expect tab.texts(css("h1")) == ["Into the harbour"]
  tab.press("space")
  echo(tab)
  expect last_said() == "Gaining."
  for _ in 0..2 { tab.press("escape") }
  expect tab.texts(css(".best")) == ["Best 1,234"]
}

// A page that's unloading can't reach a test's fake, so this is tried with the real speaker.
test "reloading in the middle of a chase goes back to the menu" with test_tabs {
  set_time_limit(120s)
  tab = open_game()
  press_all(tab, "space f escape space")
  expect tab.is_visible("Left foot")
  tab.reload()
  expect tab.is_visible("Run after it")
}

test "on a phone, the runner, the cart, the figures and every control of a chase are in view"
    with test_tabs, Speaker = FakeSpeaker() {
  set_time_limit(120s)
  (width, height) =
    each((320, 568), (360, 640), (360, 700), (375, 553), (412, 730), (667, 320), (844, 390))
  tab = open_game()
  tab.resize(width, height)
  expect not tab.overflows_horizontally(css("html"))
  tab.tap("Run after it")
  for box in tab.bounding_boxes(css(".runner, .cart, .pad, .figures, footer button")) {
    expect box.x >= 0.0 and box.x + box.width <= F64(width)
    expect box.y >= 0.0 and box.y + box.height <= F64(height)
  }

  tab.tap("Left foot")
  expect last_played().map(note => note.voice) == [:sandal]
}

test "random clicks and keys break nothing" with test_tabs {
  set_time_limit(120s)
  tab = open_game()
  tab.run_random_steps(60)
  expect tab.count(css("#game")) == 1
}
