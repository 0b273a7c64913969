// One phrase of a route, at one gap, to be tried as often as the player likes.
import ./chase { Chase }
import ./coach { Tip }
import ./lead { Gap }
import ./round { Footfall }
import ./route { Foot, Route }

// A try is a chase along that one phrase, so it's sounded and judged by the chase's own code. It's
// never advanced, so the gap stays put. `taps` has the time of each tap in the latest try.
pub type Rehearsal {
  pub readonly route: Route,
  pub readonly index: Int,
  pub readonly chase: Chase,
  pub readonly taps: List<Int> = [],
  pub readonly is_judged: Bool = false,
}
  // What's sounded and judged is the route's own phrase, in its key and at its pace.
  claim 0 <= @index < @route.phrases.size and @chase.round.phrase == @route.phrases[@index]
  claim @chase.route.key == @route.key and @chase.route.pace == @route.pace
  claim @chase.cue == :set_off

pub fn Rehearsal.new(take route: Route, index: Int = 0, gap: Gap = :two_bars) -> Rehearsal {
  require 0 <= index < route.phrases.size
  claim result.route == route and result.index == index and result.gap() == gap
  claim result.chase.round.is_fresh() and not result.is_judged

  chase = Chase(Route { ..route, phrases: [route.phrases[index]] }, 0, gap)
  Rehearsal { route, index, chase }
}

// Takes up the phrase that went worst in a chase.
pub fn Rehearsal.after(chase: Chase) -> Rehearsal {
  spec done = chase.done
  claim result.route == chase.route
  claim if done.is_empty() {
    result.index == 0 and result.gap() == :two_bars
  } else {
    result.index < done.size
      and result.chase.round.phrase == done[result.index].phrase
      and result.gap() == done[result.index].gap
  }

  // No phrase had more slips, and no earlier one had as many.
  claim every i in 0..done.size { done[i].slips() <= done[result.index].slips() }
  claim every i in 0..result.index { done[i].slips() < done[result.index].slips() }

  var worst = 0
  for index, round in chase.done {
    if round.slips() > chase.done[worst].slips() { worst = index }
  }

  Rehearsal(chase.route, worst, chase.done.get(worst)?.gap else :two_bars)
}

pub fn Rehearsal.gap(self) -> Gap { @chase.round.gap }

pub fn Rehearsal.moved(self, phrases: Int) -> Rehearsal {
  Rehearsal(@route, (@index + phrases).floor_mod(@route.phrases.size), @gap())
}

pub fn Rehearsal.closer(self) -> Rehearsal {
  Rehearsal(@route, @index, Gap.all[(Int(@gap()) + 1) % Gap.all.size])
}

// Lines up a try or a showing, with a clean slate.
pub fn Rehearsal.begin(edit self, earliest: Int) {
  claim @route == old @route and @index == old @index and @gap() == old @gap()
  claim @chase.round.is_fresh() and @taps.is_empty() and @chase.cued == earliest

  @chase.replay(earliest)
  @taps = []
  @is_judged = false
}

pub fn Rehearsal.tap(edit self, foot: Foot, heard: Int) -> Footfall {
  claim @route == old @route and @index == old @index and @gap() == old @gap()

  // The chase's rule and the coach each get the tap once, and just as it was made.
  claim Chase.tap.calls.size == 1 and Chase.tap(_, foot, heard) returned result
  claim @taps == old @taps + [heard]

  @taps.push(heard)
  @chase.tap(foot, heard)
}

pub fn Rehearsal.judge(edit self) -> Tip {
  // No verdict moves the gap.
  claim identical(self, Rehearsal { ..old self, is_judged: true })
  claim coach.tip(@chase.round, @taps) returned result

  @is_judged = true
  coach.tip(@chase.round, @taps)
}
