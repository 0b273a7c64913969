// Taps each of the last knocks, this late.
fn measure(lags: [Int]) -> Int? {
  var check = SoundCheck(1000)
  for i, lag in lags { check.tap(check.knock_time(knocks - lags.size + i) + lag) }
  check.delay()
}

test "steady taps find any delay" (delay: ExtraDelay) {
  expect measure(List<Int>.filled(knocks, delay)) == delay
}

test "wild taps and the practice knocks don't sway it" {
  expect measure([500, 500, 500, 190, 590, 210, 200, -150, 220, 180, 205, 195]) == 200
}

test "too few taps, or scattered ones, measure nothing" {
  expect measure([]) is none and measure([200; 4]) is none
  expect measure([0, 400, 100, 300, 200, -100, 500, 50, 350]) is none
}

test "running on the spot, with a step between the knocks, measures nothing" {
  var check = SoundCheck(1000)
  for step in 0..2 * knocks { check.tap(check.knock_time(0) + 350 + 400 * step) }
  expect check.delay() is none
}

type Offbeat = Int where 0 <= it < 800
type Wobble = Int where -20 <= it <= 20

test "whatever else is tapped, the delay that's found is the speaker's, or there's none" (
  delay: ExtraDelay,
  offbeats: [Offbeat; 2],
  wobbles: [Wobble; 12],
) {
  var check = SoundCheck(1000)
  for knock, wobble in wobbles {
    heard = check.knock_time(knock) + delay + wobble
    check.tap(heard)
    for offbeat in offbeats.sorted() { check.tap(heard + offbeat) }
  }

  // That's the wobble, and the 50 ms within which two taps agree.
  expect check.delay() is not some(found) or (found - delay).abs() <= 70
}

type Flurry = Int where 60 <= it <= 400

test "no drumming on the keys measures anything" (pauses: [Flurry; 16]) {
  var check = SoundCheck(1000), time = 1000
  while time < check.ends() {
    for pause in pauses {
      time += pause
      check.tap(time)
    }
  }

  expect check.delay() is none
}

test "both feet at once, and four knocks with an extra tap, still find the delay" (
  delay: ExtraDelay,
) {
  var check = SoundCheck(1000)
  for knock in 0..knocks {
    for later in [0, 30] { check.tap(check.knock_time(knock) + delay + later) }
    if knock >= 8 { check.tap(check.knock_time(knock) + delay + 90) }
  }

  expect check.delay() == delay
}
