// A whole chase: a cue, a round, a cue, a round, and so on down to the water.
//
// Sound is sent to the speaker before it's heard, so there are two moments that could be called
// now. `heard` is the point in the music that has reached the player, and `earliest` is the first
// point at which something new can still be played.
import ./lead { Cue, Gap, Lead }
import ./pace { bar_ticks, beat_ticks }
import ./round { Footfall, Round }
import ./route { Foot, Route }

const catch_points = 2000

// Catching the cart early mustn't score less than dawdling for the steps in the phrases after it.
const spare_phrase_points = 1000

// `cue` is the latest cue, and `cued` is when it sounds.
pub type Chase {
  pub readonly route: Route,
  pub readonly done: List<Round>,
  pub readonly lead: Lead,
  pub readonly cue: Cue,
  pub readonly cued: Int,
  pub readonly round: Round,
}
  claim @round.gap == @lead.gap and @round.pace == @route.pace
  // The route's phrases are run in order, with none skipped or counted twice.
  claim @done.size <= @route.phrases.size
  claim every i in 0..@done.size { @done[i].phrase == @route.phrases[i] }
  claim @cue is :caught | :escaped or @route.phrases.get(@done.size) == @round.phrase
  // The cart escapes only once there's no phrase left to run.
  claim if @cue == :escaped { @done.size == @route.phrases.size }
  // A cue has at least three beats to itself before the cart's next phrase.
  claim @cue is :caught | :escaped or @cued + 3 * beat_ticks * @route.pace.tick_ms <= @round.starts
  // While the chase goes on, the cue says how the last phrase went, even after a pause.
  claim @cue is :caught | :escaped or @cue.tells() == @done.last()?.verdict()
  claim if @cue == :gaining { @lead.is_gaining }

pub fn Chase.new(take route: Route, earliest: Int, gap: Gap = :two_bars) -> Chase {
  claim result.route == route and result.done.is_empty() and result.round.is_fresh()
  claim result.round.gap == gap and not result.lead.is_gaining
  claim result.cue == :set_off and result.cued == earliest

  lead = Lead { gap }
  round = Round(route.phrases[0], route.pace, lead.gap, earliest + route.pace.ms(2 * bar_ticks))
  Chase { route, done: [], lead, cue: :set_off, cued: earliest, round }
}

pub fn Chase.is_over(self) -> Bool { @cue is :caught | :escaped }

pub fn Chase.tap(edit self, foot: Foot, heard: Int) -> Footfall {
  claim identical(self, Chase { ..old self, round: @round })

  // A tap never moves a step, and once the chase is over it does nothing.
  claim @round.starts == old @round.starts
  claim if @is_over() { identical(self, old self) }

  // Until then, the round gets the tap once, and just as it was made.
  claim if not @is_over() {
    Round.tap.calls.size == 1 and Round.tap(_, foot, heard) returned result
  }

  if @is_over() { :free } else { @round.tap(foot, heard) }
}

// Judges the round if the player has heard it out, and lines up what follows. Returns whether it
// did, in which case there's new music to play.
pub fn Chase.advance(edit self, heard: Int, earliest: Int) -> Bool {
  claim result == (not old @is_over() and heard >= old @round.judged())
  claim if result { @route == old @route } else { identical(self, old self) }

  // The phrase is kept as it was run, and the next starts with a clean slate.
  claim if result { @done == old @done + [old @round] }
  claim if result and not @is_over() { @round.is_fresh() }

  // The lead follows its rule, unless the route has run out without a catch.
  claim if result {
    earned = (old @lead).after(old @round.verdict(), old @round.phrase.district == :quay)
    if earned.1 == :caught {
      @cue == :caught
    } else if @done.size == @route.phrases.size {
      @cue == :escaped
    } else {
      (@lead, @cue) == earned
    }
  }

  // The cue follows the runner's phrase, and is never too late to play, however the page stalls.
  claim if result { @cued >= old @round.ends() and @cued >= earliest }

  // Whenever the gap changes, the cue says which way.
  claim if result {
    (@cue == :closer) == (@round.gap.beats < old @round.gap.beats)
  }

  claim if result {
    (@cue == :further) == (@round.gap.beats > old @round.gap.beats)
  }

  // The handle is caught only on the quay, by a strong phrase from a beat behind.
  claim if result and @cue == :caught {
    old @round.phrase.district == :quay
      and old @round.gap == :one_beat
      and old @round.verdict() == :strong
  }

  if @is_over() or heard < @round.judged() { return false }
  (lead, cue) = @lead.after(@round.verdict(), @round.phrase.district == :quay)
  @done.push(@round)
  @cued = max(@round.ends(), earliest)
  if cue == :caught or @done.size >= @route.phrases.size {
    @cue = if cue == :caught { :caught } else { :escaped }
    return true
  }

  phrase = @route.phrases[@done.size]
  rest = rest_ticks(@round, is_corner: phrase.district != @round.phrase.district)
  @round = Round(phrase, @route.pace, lead.gap, @cued + @route.pace.ms(rest))
  @lead = lead
  @cue = cue
  true
}

// The cart always starts on a bar line, so an echo that ends a beat into a bar leaves three beats
// of rest. A corner adds a bar, in which the new street is named.
fn rest_ticks(finished: Round, is_corner: Bool) -> Int {
  to_bar_line = if finished.gap == :one_beat { bar_ticks - beat_ticks } else { bar_ticks }
  if is_corner { to_bar_line + bar_ticks } else { to_bar_line }
}

// Starts the round again from its cue. A pause may have cut the cart off, and the player mustn't
// owe steps that they never heard.
pub fn Chase.replay(edit self, earliest: Int) {
  require not @is_over()
  claim identical(self, Chase { ..old self, cued: earliest, round: @round })
  claim @round.phrase == old @round.phrase and @round.is_fresh()

  @cued = earliest
  @round = Round(@round.phrase, @route.pace, @lead.gap, earliest + @route.pace.ms(2 * bar_ticks))
}

// Whether this round is the first in its street.
pub fn Chase.is_at_corner(self) -> Bool { @done.last()?.phrase.district != @round.phrase.district }

pub fn Chase.score(self) -> Int {
  // Each phrase counts once. A catch adds 2,000, and 1,000 for each phrase to spare.
  spec under_way = if @is_over() { 0 } else { @round.points() }
  spec bonus = if @cue == :caught { 2000 + 1000 * (@route.phrases.size - @done.size) } else { 0 }
  claim result == @done.sum(round => round.points()) + under_way + bonus

  so_far = @done.sum(round => round.points())
  match @cue {
    :caught => so_far + catch_points + spare_phrase_points * (@route.phrases.size - @done.size)
    :escaped => so_far
    else => so_far + @round.points()
  }
}
