// Ways to get a chase into a given state, for the tests of the modules that read one.
import ./chase { Chase }
import ./pace { Pace }
import ./route { Seed, compose }

// Echoes all but the last `misses` steps, and has the round judged.
pub fn run_phrase(edit chase: Chase, misses: Int = 0) {
  round = copy chase.round
  for hit in round.phrase.hits[..round.phrase.hits.size - misses] {
    _ = chase.tap(hit.foot, round.due(hit))
  }

  _ = chase.advance(round.judged(), round.judged())
}

// A chase that has had one phrase for each count of misses.
pub fn chase_after(misses: [Int], seed: Seed = 7, pace: Pace = :run) -> Chase {
  var chase = Chase(compose(seed, pace), 0)
  for count in misses { run_phrase(edit chase, count) }
  chase
}
