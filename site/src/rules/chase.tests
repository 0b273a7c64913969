import ./pace { Pace }
import ./runs { chase_after }

test "a faultless runner catches the cart on the quay's second phrase" {
  chase = chase_after([0; 14], pace: each(Pace.jog, Pace.run, Pace.sprint))
  expect chase.cue == :caught
  expect chase.done.map(round => round.gap.beats) == [8, 8, 4, 4, 1, 1, 1, 1, 1, 1, 1, 1, 1, 1]
}

test "the very last phrase can still catch it, and otherwise it escapes" {
  expect chase_after([0; 11] + [3, 0, 0, 0, 0]).cue == :caught
  expect chase_after([0; 11] + [3, 0, 0, 0, 2]).cue == :escaped
  expect not chase_after([5; 15]).is_over()
  expect chase_after([5; 17]).done.size == 16
}

test "every phrase starts on a bar line, whatever the gaps" {
  chase = chase_after([0, 0, 0, 0, 0, 3, 3, 3, 0, 0, 0, 0, 0, 0, 0, 0])
  expect chase.done.all(round => round.starts % 2240 == 0)
  expect chase.done[..7].map(round => round.starts / 2240) == [2, 7, 12, 17, 21, 24, 28]
}

test "a page that stalls puts off the next phrase, and skips none of it" {
  var chase = chase_after([])
  expect chase.advance(600_000, 600_050)
  expect not chase.advance(600_016, 600_066)
  expect chase.done.size == 1 and chase.round.starts == 600_050 + 2240
}

test "a replayed round owes every step again, and keeps no points" {
  var chase = chase_after([])
  first = copy chase.round.phrase.hits[0]
  expect chase.tap(first.foot, 4 * 2240) is :landed(_, 0)
  expect chase.score() == 20
  chase.replay(50_000)
  expect chase.score() == 0 and chase.round.starts == 50_000 + 2 * 2240
}

test "dawdling on the quay scores less than catching the cart at once" {
  prompt = chase_after([0; 14], pace: :sprint)
  late = chase_after([0; 13] + [2, 2, 0], pace: :sprint)
  expect late.cue == :caught and late.score() < prompt.score()
}

test "tapping every beat, whatever the cart plays, doesn't catch it" {
  var chase = chase_after([], seed: 5, pace: :jog)
  while not chase.is_over() {
    round = copy chase.round
    for beat in 0..7 { _ = chase.tap(:left, round.echo_starts() + 640 * beat) }
    _ = chase.advance(round.judged(), round.judged())
  }

  expect chase.cue == :escaped
}
