import test_tabs { css, role }
import ./ears { FakeSpeaker, cart_strikes, last_played, last_said }
import ./player { open_game, press_all }

with test_tabs, Speaker = FakeSpeaker()

test "the first key introduces the game aloud, and each foot plays its own note" {
  tab = open_game()
  tab.press("f")
  expect last_said().starts_with("Catch the Coconut Cart.")
    and last_said().contains("F is your left foot")
  expect last_said().contains("R to rehearse")
  low = last_played()[0]
  tab.press("right")
  high = last_played()[0]
  expect low.pan < 0 < high.pan and low.pitch < high.pitch
  expect Speaker.say.calls.size == 1
}

test "a held key is one step, and the browser keeps its own shortcuts" {
  tab = open_game()
  tab.key_down("f")
  tab.key_repeat("f")
  tab.key_up("f")
  tab.press("ctrl+f")
  expect Speaker.play.calls.size == 1
}

test "the pace is chosen by ear, and is remembered" {
  tab = open_game()
  tab.press("p")
  expect last_said() == "Haraka. Quick. Low is left, high is right."
  tab.reload()
  expect tab.texts(css(".paces [aria-pressed=true] strong")) == ["Haraka"]
}

test "the chosen route and pace are the ones that are played" {
  tab = open_game()
  tab.type("Route", "42")
  tab.click("Mbio")
  expect tab.address() == "/?route=42"
  tab.press("space")
  strikes = cart_strikes()
  expected = route.compose(42, :sprint).phrases[0].hits.map(hit => (hit.tick * 240, hit.pitch))
  expect strikes.map(note => (note.at - strikes[0].at, note.pitch)) == expected
}

test "a route that doesn't exist is never chosen" {
  tab = open_game(each("/", "/?route=0", "/?route=10000", "/?route=fish"))
  expect tab.value("Route") == "1"
  tab.press("n")
  chosen = tab.value("Route")
  expect chosen != "1" and last_said() == "Route {chosen}."
  tab.type("Route", "0")
  tab.click("Haraka")
  expect tab.address() == "/?route={chosen}"
}

test "with the spoken guide off, its words are still captioned" {
  tab = open_game()
  tab.press("v")
  tab.press("space")
  expect last_said() == "Spoken guide off."
  expect tab.texts(role(:status)) == ["Listen, then echo. Moi Avenue."]
}

test "lights out takes the picture away" {
  tab = open_game()
  expect tab.count(css(".scene")) == 1
  tab.press("l")
  expect tab.count(css(".scene")) == 0
}

test "the help is read aloud with its keys, and closing it doesn't start a chase" {
  tab = open_game()
  tab.press("h")
  lessons = tab.texts(css("#lessons p"))
  expect lessons.size == 5 and lessons.all(lesson => last_said().contains(lesson))
  expect last_said().contains("D: Speaker delay.") and last_said().contains("R: Rehearse.")
  tab.press(each("escape", "space"))
  expect tab.count(role(:dialog)) == 0 and last_said() == "Press Space to run."
  tab.press("space")
  expect tab.is_visible("Left foot")
}

test "the help explains the trumpet and the single cup, and reads them out if the guide is on" {
  is_guided = each(true, false)
  tab = open_game("/?route=42")
  if not is_guided { tab.press("v") }
  tab.press("h")
  for meaning in ["trumpet notes mean a strong phrase a beat behind", "single cup means a ragged"] {
    expect tab.has_text(css("#lessons"), meaning)
    expect last_said().contains(meaning) == is_guided
  }
}

test "the guide and the lights answer aloud, both ways" {
  tab = open_game()
  press_all(tab, "l l v v")
  expect Speaker.say.calls.map(call => call.args.words)
    == ["Lights out.", "Lights on.", "Spoken guide off.", "Spoken guide on."]
}

test "a browser that can't make sound says so, and starts no chase" {
  tab = open_game()
  Speaker.clocks.answer_next(none)
  tab.press("space")
  expect last_said() == "This browser can't make sound, and the game needs it."
  expect tab.is_visible("Run after it") and Speaker.play.calls.is_empty()
}

test "each screen has its own row of options, in which only the switches can be pressed in" {
  (keys, labels) = each(
    ("l", "How to play, Speaker delay, Spoken guide, Lights out, Mute"),
    ("space", "Pause, Mute"),
    ("space escape", "Spoken guide, Lights out, Mute"),
    ("r", "Speaker delay, Spoken guide, Lights out, Mute"),
    ("r space", "Stop, Mute"),
    ("r s", "Stop, Mute"),
    ("d", "Back to the start, Mute"),
    ("r d", "Back to the phrase, Mute"),
  )

  tab = open_game()
  press_all(tab, keys)
  options = labels.split_text(", ").list()
  expect tab.count(css("footer button")) == options.size
  for i, label in options {
    expect tab.name_of(css("footer button:nth-of-type({i + 1})")) == label
    is_switch = label is "Spoken guide" | "Lights out" | "Mute"
    expect (tab.attribute(label, "aria-pressed") is not none) == is_switch
  }
}
