import test_tabs { css }
import ./ears { cart_strikes, listen_until, wait_until, FakeSpeaker, echo, last_said, open_game }

test "the cart can be caught by ear alone" with test_tabs, Speaker = FakeSpeaker() {
  set_time_limit(120s)
  tab = open_game()
  tab.press("p")
  tab.press("space")
  var said = List<Text>()
  for _ in 0..14 {
    echo(tab)
    said.push(last_said())
  }

  expect said[..2] == ["Gaining.", "Closer! One bar."]
  expect said[3..5] == ["Closer! One beat.", "Stay with it."]
  expect said[11..] == ["Stay with it. The Old Port.", "Reach for it!", "Caught it!"]
}

test "steps are judged by when a slow speaker is heard"
    with test_tabs, Speaker = FakeSpeaker(latency: 140) {
  tab = open_game()
  tab.press("p")
  tab.press("space")
  echo(tab, lag: 140)
  expect last_said() == "Gaining."
  echo(tab, lag: -10)
  expect last_said() == "Stumbled. Three bars."
}

test "a step appears under the cart as it sounds, and slides to the runner"
    with test_tabs, Speaker = FakeSpeaker() {
  tab = open_game()
  tab.press("p")
  tab.press("space")
  sounded = cart_strikes()[0].at
  listen_until(sounded - 260)
  expect tab.count(css(".step")) == 0
  listen_until(sounded)
  expect tab.attribute(css(".cart"), "transform") == "translate(940 430)"

  // It has 700 pixels to cover in two bars, which are 4,480 ms.
  for later in [300, 2000, 4200] {
    listen_until(sounded + later)
    x = 940.0 - 700.0 * F64(ears.last_drawn() - sounded) / 4480.0
    expect tab.attribute(css(".footing + .step"), "transform") == "translate({x.to_fixed(1)} 495)"
  }

  wait_until(sounded + 4480)
  tab.press("f")
  letters = cart_strikes()[1..].map(it => if it.pan < 0 { "F" } else { "J" })
  expect tab.texts(css(".step")).join("") == "✓{letters.join("")}"
}

test "the scenery changes at the corner" with test_tabs, Speaker = FakeSpeaker() {
  tab = open_game()
  tab.press("space")
  for _ in 0..2 { echo(tab) }
  listen_until(cart_strikes()[0].at)
  expect tab.is_visible(css(".stage.tusks"))
  echo(tab)
  listen_until(cart_strikes()[0].at)
  expect tab.is_visible(css(".stage.market"))
}
