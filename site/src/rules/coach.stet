// Picks the one thing to tell a player about a round that they've rehearsed.
import ./round { Mark, Round, is_mistimed, is_sweet, true_length }

// Steps are numbered from 1, as they're spoken. An extra tap before the first is `after` step 0.
// `off_ms` is negative for an echo that was early.
pub type Tip =
  | no_steps
  | shifted(off_ms: Int)
  | other_foot(step: Int)
  | missed(step: Int)
  | early(step: Int)
  | late(step: Int)
  | extra(after: Int)
  | clean

data Slip { at: Int, tip: Tip }

spec fn time_of(round: Round, step: Int) -> Int { round.true_time(round.phrase.hits[step - 1]) }

spec fn has_mark(round: Round, step: Int, mark: Mark) -> Bool {
  1 <= step <= round.marks.size and round.marks[step - 1] == mark
}

// Within three quarters of a beat.
spec fn is_near(round: Round, tap: Int, step: Int) -> Bool {
  4 * (tap - time_of(round, step)).abs() <= 3 * true_length(:one_beat, round.pace)
}

// Whether a tip names a slip, and the runner made just that slip.
spec fn was_made(round: Round, named: Tip) -> Bool {
  match named {
    :other_foot(step) => has_mark(round, step, :wrong_foot)
    :missed(step) => has_mark(round, step, :owed)
      and every tap in round.strays { not is_near(round, tap, step) }
    :early(step) => has_mark(round, step, :owed)
      and any tap in round.strays { is_near(round, tap, step) and tap < time_of(round, step) }
    :late(step) => has_mark(round, step, :owed)
      and any tap in round.strays { is_near(round, tap, step) and tap >= time_of(round, step) }
    :extra(after) => any tap in round.strays {
      after == round.phrase.hits.count(hit => round.true_time(hit) <= tap)
        and every i in 0..round.marks.size {
          round.marks[i] != :owed or not is_near(round, tap, i + 1)
        }
    }
    :no_steps | :shifted(_) | :clean => false
  }
}

// `taps` has the time of every tap, even those outside the runner's turn. A round ignores those,
// but an echo that's right and very late ends there.
pub fn tip(round: Round, taps: [Int]) -> Tip {
  // The coach never names a slip that wasn't made, and calls a round clean only if it had none.
  claim result is :no_steps | :shifted(_) | :clean
    or (was_made(round, result) and round.slips() > 0)
  claim if result == :clean { round.slips() == 0 }

  // Every tap within a beat and a half of the phrase is heard.
  spec margin = 3 * round.pace.tick_ms
  spec heard = taps.count(
    tap => time_of(round, 1) - margin <= tap <= time_of(round, round.marks.size) + margin
  )
  claim (result == :no_steps) == (heard == 0)
  claim if result is :shifted(off_ms) { heard == round.marks.size and off_ms.abs() > 45 }

  dues = round.phrase.hits.map(hit => round.due(hit))
  reach = round.pace.ms(3)
  counted = taps.filter(tap => dues[0] - reach <= tap <= dues[dues.size - 1] + reach)
  if counted.is_empty() { return :no_steps }
  if shift(counted.sorted(), dues, round.pace.window_ms) is some(off_ms) { return :shifted(off_ms) }
  earliest_slip(round) else :clean
}

fn earliest_slip(round: Round) -> Tip? {
  claim if result is some(named) { was_made(round, named) }
  claim (result is none) == (round.slips() == 0)

  // The steps come first, so that they win ties.
  slips = step_slips(round) + extra_taps(round)
  slips.min_by(slip => slip.at)?.tip
}

// How far the whole echo is from its place, if it has the right rhythm and isn't spot on.
fn shift(taps: [Int], dues: [Int], window_ms: Int) -> Int? {
  if taps.size != dues.size { return none }
  offsets = List.filled_by(taps.size, i => taps[i] - dues[i])
  middle = offsets.sorted()[offsets.size / 2]
  is_steady = offsets.all(offset => (offset - middle).abs() <= window_ms)
  if is_steady and not is_sweet(middle) { middle } else { none }
}

fn step_slips(round: Round) -> List<Slip> {
  claim every slip in result { was_made(round, slip.tip) }
  claim result.size == round.marks.size - round.landed()

  var slips = List<Slip>()
  for index, mark in round.marks {
    at = round.due(round.phrase.hits[index])
    match mark {
      :landed(_) => {}
      :wrong_foot => slips.push(Slip { at, tip: :other_foot(index + 1) })
      :owed => slips.push(Slip { at, tip: explain_miss(round, index + 1, at) })
    }
  }

  slips
}

fn explain_miss(round: Round, step: Int, due: Int) -> Tip {
  proved require has_mark(round, step, :owed) and due == time_of(round, step)
  claim was_made(round, result)

  near = round.strays.filter(stray => is_mistimed(stray, due, round.pace))
  nearest = near.min_by(stray => ((stray - due).abs(), stray)) else return :missed(step)
  if nearest < due { :early(step) } else { :late(step) }
}

fn extra_taps(round: Round) -> List<Slip> {
  claim every slip in result { was_made(round, slip.tip) }
  claim if round.landed() == round.marks.size { result.size == round.strays.size }

  round.strays.filter_map(stray => extra_tap(round, stray))
}

// A tap that's near a missed step is told as part of that step's slip.
fn extra_tap(round: Round, at: Int) -> Slip? {
  claim if result is some(slip) and round.strays.has(at) { was_made(round, slip.tip) }
  claim result is not none or round.landed() < round.marks.size

  if round.misses().any(due => is_mistimed(at, due, round.pace)) { return none }
  Slip { at, tip: :extra(round.phrase.hits.count(hit => round.due(hit) <= at)) }
}
