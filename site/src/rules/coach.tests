import ./lead { Gap }
import ./pace { Pace }
import ./route { Foot, Seed, compose }

// A foot, and its time from the first step's.
type Tap = (Foot, Int)

// Phrase 1 of route 42 at Haraka, where an eighth note is 280 ms.
const echo: List<Tap> = [
  (:left, 0), (:left, 280), (:right, 560), (:right, 1120), (:right, 2240), (:right, 3080),
  (:left, 3360),
]

fn tip_after(taps: [Tap]) -> Tip {
  var round = Round(compose(42, :run).phrases[0], :run, :two_bars, -4480)
  for tap in taps { _ = round.tap(tap.0, tap.1) }
  tip(round, taps.map(tap => tap.1))
}

fn moved(taps: [Tap], ms: Int) -> List<Tap> { taps.map(tap => (tap.0, tap.1 + ms)) }
fn without(step: Int) -> List<Tap> { echo[..step - 1] + echo[step..] }

test "taps count from a beat and a half before the first step to as long after the last" {
  expect tip_after([]) == :no_steps
  expect tip_after([(:left, -841), (:left, 4201)]) == :no_steps
  expect tip_after([(:left, each(-840, 4200))]) == :missed(1)
}

test "an echo in the right rhythm is early or late from 46 ms to a beat and a half" {
  side = each(-1, 1)
  expect tip_after(moved(echo, side * 45)) == :clean
  for ms in [46, 300, 560, 840] {
    expect tip_after(moved(echo, side * ms)) == :shifted(side * ms)
  }

  expect tip_after(moved(echo, side * 841)) is not :shifted(_)
}

test "the rhythm is right on any feet and in any order, while each tap is in the window" {
  late = moved(echo, 200)
  expect tip_after(late.map(tap => (Foot.right, tap.1)).reversed()) == :shifted(200)
  side = each(-1, 1)
  expect tip_after(late[..4] + moved(late[4..5], side * 115) + late[5..]) == :shifted(200)
  expect tip_after(late[..4] + moved(late[4..5], side * 116) + late[5..]) is not :shifted(_)
}

test "of two middle offsets, the later is taken" {
  dues = [0, 1000, 2000, 3000]
  expect shift([40, 1040, 2060, 3060], dues, 115) == 60
  expect shift([-60, 940, 1960, 2960], dues, 115) is none
}

test "a missed step was early or late by its nearest extra tap, and early on a tie" {
  expect tip_after(without(5) + [(:right, 2240 - 421)]) == :extra(4)
  expect tip_after(without(5) + [(:right, 2240 - 420)]) == :early(5)
  expect tip_after(without(5) + [(:right, 2240 + 420)]) == :late(5)
  expect tip_after(without(5) + [(:right, 2240 + 421)]) == :missed(5)
  expect tip_after(without(5) + [(:right, 2240 - 201), (:right, 2240 + 200)]) == :late(5)
  expect tip_after(without(5) + [(:right, 2240 + 200), (:right, 2240 - 200)]) == :early(5)
}

test "the earliest slip is named, and a step wins a tie with an extra tap" {
  crossed = without(4) + [(:left, 1120)]
  expect tip_after(crossed + [(:right, 1120)]) == :other_foot(4)
  expect tip_after(crossed + [(:right, 1119)]) == :extra(3)
  expect tip_after(echo + [(:right, 1120)]) == :extra(4)
  expect tip_after(echo + [(:right, 3600), (:right, -280)]) == :extra(0)
}

test "a tap outside the runner's turn is never named" {
  expect tip_after([(Foot.left, -281)] + echo + [(:left, 3640)]) == :clean
  expect tip_after(without(7) + [(:left, 3640)]) == :missed(7)
}

// README.md's rules for a tip, one millisecond at a time. It takes only the round's marks and
// strays on trust.
fn slow_tip(round: Round, dues: [Int], taps: [Int]) -> Tip {
  beat = 2 * round.pace.tick_ms
  (from, to) = (dues[0] - 3 * beat / 2, dues[dues.size - 1] + 3 * beat / 2)
  var counted = List<Int>()
  for time in from..=to { counted.extend(taps.filter(tap => tap == time)) }
  if counted.size == 0 { return :no_steps }

  if counted.size == dues.size {
    offsets = List.filled_by(dues.size, i => counted[i] - dues[i])
    for middle in offsets {
      is_middle = 2 * offsets.count(it => it < middle) <= offsets.size
        and 2 * offsets.count(it => it <= middle) > offsets.size
      window = round.pace.window_ms
      is_steady = offsets.all(it => middle - window <= it <= middle + window)
      if is_middle and is_steady and (middle < -45 or middle > 45) { return :shifted(middle) }
    }
  }

  var passed = 0
  for time in from..=to {
    if dues.get(passed) == time {
      passed += 1
      if round.marks[passed - 1] == :wrong_foot { return :other_foot(passed) }
      if round.marks[passed - 1] == :owed {
        for away in 0..=3 * beat / 4 {
          if round.strays.has(time - away) { return :early(passed) }
          if round.strays.has(time + away) { return :late(passed) }
        }

        return :missed(passed)
      }
    }

    if round.strays.has(time) {
      missed = dues.filter(due => round.marks[dues.count(it => it < due)] == :owed)
      if missed.all(due => (due - time).abs() > 3 * beat / 4) { return :extra(passed) }
    }
  }

  :clean
}

type PhraseIndex = Int where 0 <= it < 16
type Offset = Int where -900 <= it <= 900
type Fault = left_out | crossed | moved(Offset) | doubled(Offset)
type Faults = List<(u8, Fault)> where it.size <= 4

test "the coach agrees with a slow reading of its rules" (
  seed: Seed,
  pace: Pace,
  gap: Gap,
  index: PhraseIndex,
  lag: Offset?,
  faults: Faults,
) {
  var round = Round(compose(seed, pace).phrases[index], pace, gap, 0)
  dues = round.phrase.hits.map(hit => (hit.tick + 2 * gap.beats) * pace.tick_ms)
  var taps = List.filled_by(dues.size, i => (round.phrase.hits[i].foot, dues[i] + (lag else 0)))
  for (pick, fault) in faults {
    i = Int(pick) % taps.size
    match fault {
      :left_out => _ = taps.remove(i)
      :crossed => taps[i].0 = if taps[i].0 == :left { :right } else { :left }
      :moved(ms) => taps[i].1 += ms
      :doubled(ms) => taps.push((taps[i].0, taps[i].1 + ms))
    }
  }

  for tap in taps { _ = round.tap(tap.0, tap.1) }
  times = taps.map(tap => tap.1)
  expect tip(round, times) == slow_tip(round, dues, times)
}
