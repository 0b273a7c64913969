// One phrase of a route, at one gap, to be tried as often as the player likes.
import ./chase { Chase }
import ./coach { Tip }
import ./lead { Gap }
import ./round { Footfall }
import ./route { Foot, Route }

// A try is a chase along that one phrase, so it's sounded and judged by the chase's own code. It's
// never advanced, so the gap stays put. `taps` has the time of each tap in the latest try.
pub type Rehearsal {
  pub readonly route: Route,
  pub readonly index: Int,
  pub readonly chase: Chase,
  pub readonly taps: List<Int> = [],
  pub readonly is_judged: Bool = false,
}

pub fn Rehearsal.new(take route: Route, index: Int = 0, gap: Gap = :two_bars) -> Rehearsal {
  chase = Chase(Route { ..route, phrases: [route.phrases[index]] }, 0, gap)
  Rehearsal { route, index, chase }
}

// Takes up the phrase that went worst in a chase.
pub fn Rehearsal.after(chase: Chase) -> Rehearsal {
  var worst = 0
  for index, round in chase.done {
    if round.slips() > chase.done[worst].slips() { worst = index }
  }

  Rehearsal(chase.route, worst, chase.done.get(worst)?.gap else :two_bars)
}

pub fn Rehearsal.gap(self) -> Gap { @chase.round.gap }

pub fn Rehearsal.moved(self, phrases: Int) -> Rehearsal {
  Rehearsal(@route, (@index + phrases).floor_mod(@route.phrases.size), @gap())
}

pub fn Rehearsal.closer(self) -> Rehearsal {
  Rehearsal(@route, @index, Gap.all[(Int(@gap()) + 1) % Gap.all.size])
}

// Lines up a try or a showing, with a clean slate.
pub fn Rehearsal.begin(edit self, earliest: Int) {
  @chase.replay(earliest)
  @taps = []
  @is_judged = false
}

pub fn Rehearsal.tap(edit self, foot: Foot, heard: Int) -> Footfall {
  @taps.push(heard)
  @chase.tap(foot, heard)
}

pub fn Rehearsal.judge(edit self) -> Tip {
  @is_judged = true
  coach.tip(@chase.round, @taps)
}
