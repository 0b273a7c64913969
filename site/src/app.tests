import test_tabs
import ./ears { FakeSpeaker, echo, last_said, open_game }

test "the cart can be caught by ear alone" with test_tabs, Speaker = FakeSpeaker() {
  set_time_limit(120s)
  tab = open_game()
  tab.click("Run after it")
  var said = List<Text>()
  for _ in 0..14 {
    echo(tab)
    said.push(last_said())
  }

  expect said[..2] == ["Gaining.", "Closer! One bar."]
  expect said[3..5] == ["Closer! One beat.", "Stay with it."]
  expect said[11..] == ["Stay with it. The Old Port.", "Reach for it!", "Caught it!"]
}

test "steps are judged by when a slow speaker is heard"
    with test_tabs, Speaker = FakeSpeaker(latency: 140) {
  tab = open_game()
  tab.click("Run after it")
  echo(tab, lag: 140)
  expect last_said() == "Gaining."
  echo(tab, lag: -10)
  expect last_said() == "Stumbled. Three bars."
}
