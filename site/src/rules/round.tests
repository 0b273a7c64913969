// Left, right, left, right, left, on ticks 0, 2, 3, 8 and 12.
fn five_steps() -> Phrase {
  steps: List<(Int, Foot)> = [(0, :left), (2, :right), (3, :left), (8, :right), (12, :left)]
  hits = steps.map(((tick, foot)) => Hit { tick, foot, surface: :stones, pitch: 60 })
  Phrase { district: :tusks, street: "Moi Avenue", hits }
}

// At 280 ms a tick and a bar behind, its steps are due at these times.
fn quick_round() -> Round { Round(five_steps(), :run, :one_bar, 1000) }

const echo: List<(Foot, Int)> = [
  (:left, 3240), (:right, 3800), (:left, 4080), (:right, 5480), (:left, 6600),
]

fn after_taps(taps: [(Foot, Int)]) -> Round {
  var round = quick_round()
  for tap in taps { _ = round.tap(tap.0, tap.1) }
  round
}

test "an exact echo lands every step, for double points" {
  round = after_taps(echo)
  expect round.marks == [Mark.landed(0); 5]
  expect round.verdict() == :strong and round.points() == 200
}

test "a step counts up to the edge of its window, on either side" {
  side = each(-1, 1)
  expect after_taps([(:left, 3240 + side * 45)]).points() == 40
  expect after_taps([(:left, 3240 + side * 46)]).points() == 20
  expect after_taps([(:left, 3240 + side * 115)]).marks[0] == :landed(side * 115)
  outside = after_taps([(:left, 3240 + side * 116)])
  expect outside.marks[0] == :owed and outside.strays.size == 1
}

test "each pace has its own beat and window, and a bar is four beats" {
  (pace, beat_ms, window_ms) =
    each((Pace.jog, 640, 140), (Pace.run, 560, 115), (Pace.sprint, 480, 95))
  (gap, beats) = each((Gap.three_bars, 12), (Gap.two_bars, 8), (Gap.one_bar, 4), (Gap.one_beat, 1))
  side = each(-1, 1)
  edge = 1000 + beats * beat_ms + side * window_ms
  var round = Round(five_steps(), pace, gap, 1000)
  expect round.tap(:left, edge + side) == :stray
  expect round.tap(:left, edge) is :landed(_, _)
}

test "tapping along with the cart earns nothing and costs nothing" {
  expect after_taps([(:left, 1000), (:right, 1560), (:left, 7000)]) == quick_round()
}

test "the wrong foot spends the step, except at the gentle pace" {
  both_feet = after_taps([(:right, 3240), (:left, 3241)])
  expect both_feet.marks[0] == :wrong_foot and both_feet.strays.size == 1

  var gentle = Round(five_steps(), :jog, :one_beat, 0)
  expect gentle.tap(:right, 650) is :landed(_, 10)
}

test "one slip is forgiven, two are ragged and three are a stumble" {
  expect [4, 3, 2, 0].map(taps => after_taps(echo[..taps]).verdict())
    == [:strong, :ragged, :stumble, :stumble]
}

test "a late step is one slip, and so is an extra one or a wrong foot" {
  expect after_taps(echo[..4] + [(:left, 6800)]).slips() == 1
  expect after_taps(echo + [(:left, 6610)]).slips() == 1
  expect after_taps(echo[..4] + [(:right, 6600)]).slips() == 1
}

test "a tap is mistimed up to three quarters of a beat from its step, and extra beyond that" {
  side = each(-1, 1)
  others = echo[..3] + echo[4..]
  expect after_taps(others + [(:right, 5480 + side * 420)]).slips() == 1
  expect after_taps(others + [(:right, 5480 + side * 421)]).slips() == 2
}

test "one tap stands in for one step at most, and one step excuses one tap" {
  expect after_taps(echo[..1] + [(:left, 3940)] + echo[3..]).slips() == 2
  expect after_taps(echo[..3] + [(:right, 5300), (:right, 5700)] + echo[4..]).slips() == 2
}

test "a missed step and an extra tap somewhere else are two slips" {
  round = after_taps(echo[1..] + [(:left, 6040)])
  expect round.slips() == 2 and round.verdict() == :ragged
}
