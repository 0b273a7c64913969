// Taps each of the last knocks, this late.
fn measure(lags: [Int]) -> Int? {
  var check = SoundCheck(1000)
  for i, lag in lags { check.tap(check.knock_time(knocks - lags.size + i) + lag) }
  check.delay()
}

test "steady taps find any delay" (delay: ExtraDelay) {
  expect measure(List<Int>.filled(knocks, delay)) == delay
}

test "wild taps and the practice knocks don't sway it" {
  expect measure([500, 500, 500, 190, 590, 210, 200, -150, 220, 180, 205, 195]) == 200
}

test "too few taps, or scattered ones, measure nothing" {
  expect measure([]) is none and measure([200; 4]) is none
  expect measure([0, 400, 100, 300, 200, -100, 500, 50, 350]) is none
}

test "running on the spot, with a step between the knocks, measures nothing" {
  var check = SoundCheck(1000)
  for step in 0..2 * knocks { check.tap(check.knock_time(0) + 350 + 400 * step) }
  expect check.delay() is none
}
