// Picks the one thing to tell a player about a round that they've rehearsed.
import ./round { Round, is_mistimed, is_sweet }

// Steps are numbered from 1, as they're spoken. An extra tap before the first is `after` step 0.
// `off_ms` is negative for an echo that was early.
pub type Tip =
  | no_steps
  | shifted(off_ms: Int)
  | other_foot(step: Int)
  | missed(step: Int)
  | early(step: Int)
  | late(step: Int)
  | extra(after: Int)
  | clean

data Slip { at: Int, tip: Tip }

// `taps` has the time of every tap, even those outside the runner's turn. A round ignores those,
// but an echo that's right and very late ends there.
pub fn tip(round: Round, taps: [Int]) -> Tip {
  dues = round.phrase.hits.map(hit => round.due(hit))
  reach = round.pace.ms(3)
  counted = taps.filter(tap => dues[0] - reach <= tap <= dues[dues.size - 1] + reach)
  if counted.is_empty() { return :no_steps }
  if shift(counted.sorted(), dues, round.pace.window_ms) is some(off_ms) { return :shifted(off_ms) }

  // The steps come first, so that they win ties.
  slips = step_slips(round) + extra_taps(round)
  slips.min_by(slip => slip.at)?.tip else :clean
}

// How far the whole echo is from its place, if it has the right rhythm and isn't spot on.
fn shift(taps: [Int], dues: [Int], window_ms: Int) -> Int? {
  if taps.size != dues.size { return none }
  offsets = List.filled_by(taps.size, i => taps[i] - dues[i])
  middle = offsets.sorted()[offsets.size / 2]
  is_steady = offsets.all(offset => (offset - middle).abs() <= window_ms)
  if is_steady and not is_sweet(middle) { middle } else { none }
}

fn step_slips(round: Round) -> List<Slip> {
  var slips = List<Slip>()
  for index, mark in round.marks {
    at = round.due(round.phrase.hits[index])
    match mark {
      :landed(_) => {}
      :wrong_foot => slips.push(Slip { at, tip: :other_foot(index + 1) })
      :owed => slips.push(Slip { at, tip: explain_miss(round, index + 1, at) })
    }
  }

  slips
}

fn explain_miss(round: Round, step: Int, due: Int) -> Tip {
  near = round.strays.filter(stray => is_mistimed(stray, due, round.pace))
  nearest = near.min_by(stray => ((stray - due).abs(), stray)) else return :missed(step)
  if nearest < due { :early(step) } else { :late(step) }
}

// A tap that's near a missed step is told as part of that step's slip.
fn extra_taps(round: Round) -> List<Slip> {
  misses = round.misses()
  apart = round.strays.filter(stray => not misses.any(due => is_mistimed(stray, due, round.pace)))
  apart.map(at => Slip { at, tip: :extra(round.phrase.hits.count(hit => round.due(hit) <= at)) })
}
