import test_tabs { css, role }
import ./ears {
  FakeSpeaker, cart_strikes, last_music, last_played, last_said, last_signal, listen_until,
  music_time, sent_so_far, stall_a_frame, wait_until,
}
import ./expected { haraka_beat_ms, pole_pole_two_bars_ms, three_cups }
import ./player {
  echo, is_told, open_at_haraka, open_game, press_all, saved_delay, steps_due, take_steps,
}

with test_tabs, Speaker = FakeSpeaker()

test "README.md's first phrase goes as it says" {
  tab = open_game("/?route=42")
  tab.press("p")
  expect is_told(tab, "Haraka. Quick. Low is left, high is right.")
  tab.press("space")
  whistle = last_music().last_where(it => it.voice == :whistle) else panic("there's no whistle")
  for eighth, key in "f f j . j . . . j . . j f . . .".split(' ').list() {
    wait_until(whistle.at + haraka_beat_ms + eighth * haraka_beat_ms / 2)
    if key != "." { tab.press(key) }
  }

  expect is_told(tab, "Gaining.") and last_signal() == three_cups
  expect tab.texts(css("#score")) == ["140"]
}

test "the figures and the columns follow the chase" {
  tab = open_game()
  tab.click("Run after it")
  var sizes = List<Int>(), leads = List<Text>()
  for misses in [0, 2, 1, 3] {
    sizes.push(cart_strikes().size)
    echo(tab, misses)
    leads.append(tab.texts(css("#lead")))
  }

  expect leads == ["Two bars", "Two bars", "One bar", "Two bars"]
  expect tab.texts(css("#score")) == ["{20 * (sizes[..3].sum() - 3) + 40 * (sizes[3] - 3)}"]
  expect tab.count(css(".two_bars.strong")) == 2 and tab.count(css(".two_bars.ragged")) == 1
  expect tab.name_of(css(".one_bar.stumble"))
    == "One bar, stumble: {sizes[3] - 3} of {sizes[3]} steps"
  expect tab.texts(css(".streets .here")) == ["Market"]
}

test "a pad is a foot, which plays the cart's note back and says how it landed" {
  tab = open_game()
  tab.press("space")
  strikes = cart_strikes()
  listen_until(strikes[0].at)
  expect tab.texts(css("#turn")) == ["Listen"]
  for i, (off_ms, remark) in [(-80, "A touch early"), (10, "Spot on"), (80, "A touch late")] {
    wait_until(strikes[i].at + pole_pole_two_bars_ms + off_ms)
    tab.click("Right foot")
    expect tab.has_text(css(".pad.right"), remark)
    expect last_played().any(it => it.voice == :marimba and it.pitch == strikes[i].pitch)
  }

  expect tab.texts(css("#turn")) == ["Run!"] and tab.texts(css("#score")) == ["40"]
  tab.click("Left foot")
  expect tab.has_text(css(".pad.left"), "No step there") and last_played()[0].voice == :scuff
}

test "crossed feet stumble at the quick pace" {
  tab = open_game()
  tab.click("Haraka")
  tab.press("space")
  echo(tab, left: "right", right: "left")
  expect last_said() == "Stumbled. Three bars."
}

test "a pause silences the cart, costs nothing, and ends with the phrase played afresh" {
  tab = open_game()
  tab.press("space")
  before = cart_strikes()
  listen_until(before[1].at)
  hushes = Speaker.hush.calls.size
  if each(true, false) {
    tab.press("escape")
  } else {
    tab.hide()
    tab.show()
  }

  expect Speaker.hush.calls.size == hushes + 1
  listen_until(music_time() + 60_000)
  expect tab.has_text(role(:status), "Paused.")
  tab.press("space")
  expect cart_strikes().map(it => it.pitch) == before.map(it => it.pitch)
  expect cart_strikes()[0].at > music_time()
  echo(tab)
  expect last_said() == "Gaining."
}

test "holding Escape only pauses, and giving up starts the next run from nothing" {
  tab = open_game()
  tab.press("space")
  echo(tab, misses: 3)
  tab.key_down("escape")
  tab.key_repeat("escape")
  tab.key_up("escape")
  expect tab.is_visible("Carry on")
  tab.press("escape")
  tab.press("space")
  expect tab.texts(css(".figures dd")) == ["Two bars", "Listen", "0"]
}

test "a pause forgets the phrase's slips and points, and keeps those before it" {
  tab = open_game()
  tab.press("space")
  steps = cart_strikes().size
  echo(tab)
  wait_until(cart_strikes()[0].at + pole_pole_two_bars_ms)
  for _ in 0..4 { tab.press("f") }
  expect tab.texts(css("#score")) == ["{20 * steps + 20}"]
  press_all(tab, "escape space")
  expect tab.texts(css("#score")) == ["{20 * steps}"]
  echo(tab)
  expect last_said() == "Closer! One bar."
}

test "a finger that misses its key doesn't disturb the chase" {
  tab = open_game()
  tab.press("space")
  sent = sent_so_far()
  press_all(tab, "d h n v l p g k space")
  expect sent_so_far() == sent
  echo(tab)
  expect last_said() == "Gaining."
}

test "a step that's taken while a frame is held up still counts" {
  tab = open_game()
  tab.press("space")
  last = cart_strikes().last() else panic("the cart is silent")
  wait_until(last.at + pole_pole_two_bars_ms - 250)
  stall_a_frame(700)
  tab.press("f")
  expect tab.texts(css("#score")) == ["20"]
}

test "no stall changes what a phrase earns, at any pace, however late in its window a step is" {
  set_time_limit(120s)
  (pace, window_ms) = each(("Pole pole", 140), ("Haraka", 115), ("Mbio", 95))
  stall_ms = each(450, 60_000)
  tab = open_game()
  tab.click(pace)
  tab.press("space")
  steps = steps_due(lag: window_ms)
  for step in steps {
    if step.at - 250 >= music_time() {
      wait_until(step.at - 250)
      stall_a_frame(stall_ms)
    }

    take_steps(tab, [step])
  }

  listen_until(music_time() + 500)
  expect last_said() == "Gaining." and tab.texts(css("#score")) == ["{10 * steps.size}"]
}

test "each phrase's count of steps can be read without a mouse" {
  tab = open_game()
  tab.press("space")
  var counts = List<Text>()
  for misses in [0, 2] {
    steps = cart_strikes().size
    counts.append(["{steps - misses}", "{steps}"])
    echo(tab, misses)
  }

  tab.press("escape")
  expect tab.texts(css(".phrase .fraction > *")) == counts
}

test "another tab's pace waits for the first screen, and changes no paused chase or its rehearsal" {
  tab = open_at_haraka()
  tab.press("space")
  echo(tab, lag: saved_delay)
  tab.press("escape")
  open_game().click("Mbio")
  tab.press("space")
  expect cart_strikes()[1].at - cart_strikes()[0].at == 280
  echo(tab, lag: saved_delay)
  expect last_said() == "Closer! One bar." and tab.texts(css("#score")) == ["280"]
  press_all(tab, "escape r space")
  expect tab.is_visible("Stop") and cart_strikes()[1].at - cart_strikes()[0].at == 280
  for _ in 0..2 { tab.press("escape") }
  expect tab.texts(css(".paces [aria-pressed=true] strong")) == ["Mbio"]
}
