// One phrase, played by the cart and echoed by the runner. Times are in milliseconds on the music's
// clock, and a tap's time is the point in the music that the player was hearing when they made it.
import ./lead { Gap, Verdict }
import ./pace { Pace, beat_ticks, phrase_ticks }
import ./route { Foot, Hit, Phrase, last_tick }

// A step this close to its time scores extra.
const sweet_ms = 45

// What has become of a step. `off_ms` is negative for one that was early.
pub type Mark = owed | landed(off_ms: Int) | wrong_foot

// What came of a tap. One outside the runner's turn is free, so they can jog on the spot.
pub type Footfall = landed(hit: Hit, off_ms: Int) | wrong_foot | stray | free

// `strays` has the time of each tap in the runner's turn that took no step.
pub type Round {
  pub readonly phrase: Phrase,
  pub readonly pace: Pace,
  pub readonly gap: Gap,
  pub readonly starts: Int,
  pub readonly marks: List<Mark>,
  pub readonly strays: List<Int>,
}
  claim @marks.size == @phrase.hits.size

pub fn Round.new(take phrase: Phrase, pace: Pace, gap: Gap, starts: Int) -> Round {
  marks = List.filled(phrase.hits.size, Mark.owed)
  Round { phrase, pace, gap, starts, marks, strays: [] }
}

// Every step is still owed, and nothing counts against the runner.
pub spec fn Round.is_fresh(self) -> Bool {
  @strays.is_empty() and every mark in @marks { mark == :owed }
}

// How long a gap of that name lasts, with two eighth notes to a beat and four beats to a bar. It
// shares no sum with the code, so that a claim can hold the code to it.
pub spec fn true_length(gap: Gap, pace: Pace) -> Int {
  beat = 2 * pace.tick_ms
  bar = 4 * beat
  match gap {
    :three_bars => 3 * bar
    :two_bars => 2 * bar
    :one_bar => bar
    :one_beat => beat
  }
}

// A step falls in the phrase's rhythm, one gap late.
pub spec fn Round.true_time(self, hit: Hit) -> Int {
  @starts + hit.tick * @pace.tick_ms + true_length(@gap, @pace)
}

pub fn Round.gap_ms(self) -> Int {
  claim result == true_length(@gap, @pace)

  @pace.ms(@gap.beats * beat_ticks)
}

// When the cart strikes a hit, and when the runner is due on the same spot.
pub fn Round.sounded(self, hit: Hit) -> Int { @starts + @pace.ms(hit.tick) }

pub fn Round.due(self, hit: Hit) -> Int {
  claim result == @true_time(hit)

  @sounded(hit) + @gap_ms()
}

// The runner's two bars. The verdict comes a beat and a half before their end.
pub fn Round.echo_starts(self) -> Int { @starts + @gap_ms() }
pub fn Round.judged(self) -> Int { @echo_starts() + @pace.ms(last_tick + 1) }
pub fn Round.ends(self) -> Int { @echo_starts() + @pace.ms(phrase_ticks) }

pub fn Round.is_runners_turn(self, time: Int) -> Bool {
  @echo_starts() - @pace.tick_ms <= time < @judged()
}

pub fn Round.is_in_time(self, hit: Hit, time: Int) -> Bool {
  claim result == ((time - @true_time(hit)).abs() <= @pace.window_ms)

  // Even the earliest tap that counts comes after the cart was heard on that spot, and even the
  // latest comes before the verdict.
  claim if result { @sounded(hit) < time < @judged() }

  (time - @due(hit)).abs() <= @pace.window_ms
}

pub fn Round.tap(edit self, foot: Foot, time: Int) -> Footfall {
  claim identical(self, Round { ..old self, marks: @marks, strays: @strays })

  // A tap settles only a step that it's in time for, and no step is settled twice.
  claim every i in 0..@marks.size {
    @marks[i] == old @marks[i] or (old @marks[i] == :owed and @is_in_time(@phrase.hits[i], time))
  }

  // A tap that's in time for an owed step is never thrown away.
  claim (result is :stray | :free) == every i in 0..@marks.size {
    old @marks[i] != :owed or not @is_in_time(@phrase.hits[i], time)
  }

  // A step lands if it's taken on its own foot, and at the gentle pace on either.
  claim every i in 0..@marks.size {
    hit = @phrase.hits[i]
    if @marks[i] == old @marks[i] {
      true
    } else if foot == hit.foot or @pace == :jog {
      @marks[i] is :landed(off) and off == time - @true_time(hit) and result == :landed(hit, off)
    } else {
      @marks[i] == :wrong_foot and result == :wrong_foot
    }
  }

  // Any other tap is an extra one, from a tick before the runner's turn until a tick after its last
  // possible step.
  spec into_turn = time - old (@starts + true_length(@gap, @pace))
  claim if result is :stray | :free {
    (result == :stray) == (-@pace.tick_ms <= into_turn < 13 * @pace.tick_ms)
  }

  // A tap counts once: as a step that landed, a wrong foot or a stray.
  claim @landed() == old @landed() + (if result is :landed(_, _) { 1 } else { 0 })
  claim @marked(:wrong_foot)
    == old @marked(:wrong_foot) + (if result is :wrong_foot { 1 } else { 0 })
  claim if result is :stray { @strays == old @strays + [time] } else { @strays == old @strays }

  // No tap takes away points that have been earned.
  claim @marks.sum(mark => worth(mark, @gap)) >= old @marks.sum(mark => worth(mark, @gap))

  index = @step_owed_at(time) else {
    if not @is_runners_turn(time) { return :free }
    @strays.push(time)
    return :stray
  }

  hit = @phrase.hits[index]
  if @pace.feet_matter and foot != hit.foot {
    @marks[index] = :wrong_foot
    return :wrong_foot
  }

  off_ms = time - @due(hit)
  @marks[index] = :landed(off_ms)
  :landed(hit, off_ms)
}

fn Round.step_owed_at(self, time: Int) -> Int? {
  for index, hit in @phrase.hits {
    if @marks[index] == :owed and @is_in_time(hit, time) { return index }
  }

  none
}

pub fn is_sweet(off_ms: Int) -> Bool { off_ms.abs() <= sweet_ms }

pub fn Round.landed(self) -> Int { @marks.count(mark => mark is :landed(_)) }

spec fn Round.marked(self, kind: Mark) -> Int { @marks.count(mark => mark == kind) }

// When each step that's still owed was due.
pub fn Round.misses(self) -> List<Int> {
  claim result.size == @marked(:owed)
  claim every i in 0..@marks.size { @marks[i] != :owed or result.has(@due(@phrase.hits[i])) }
  claim every time in result {
    any i in 0..@marks.size { @marks[i] == :owed and time == @true_time(@phrase.hits[i]) }
  }

  var times = List<Int>()
  for index, mark in @marks {
    if mark == :owed { times.push(@due(@phrase.hits[index])) }
  }

  times
}

// How many of `times` are more than three quarters of a beat from all of the `others`.
spec fn count_apart(times: [Int], others: [Int], pace: Pace) -> Int {
  beat = true_length(:one_beat, pace)
  times.count(time => others.all(other => 4 * (time - other).abs() > 3 * beat))
}

// This reaches a tap that was meant for the eighth note on either side of a step.
pub fn is_mistimed(tap: Int, due: Int, pace: Pace) -> Bool { 2 * (tap - due).abs() <= pace.ms(3) }

fn count_near(times: [Int], others: [Int], pace: Pace) -> Int {
  claim result + count_apart(times, others, pace) == times.size

  times.count(time => others.any(other => is_mistimed(time, other, pace)))
}

// A badly timed tap is both a stray and a miss, but it's only one slip.
pub fn Round.slips(self) -> Int {
  // A missed step excuses no extra tap that's far from it, and an extra tap no such step.
  spec from_misses = @marked(:owed) + count_apart(@strays, @misses(), @pace)
  spec from_strays = @strays.size + count_apart(@misses(), @strays, @pace)
  claim result == @marked(:wrong_foot) + max(from_misses, from_strays)

  // Only a faithful echo has none.
  claim result >= 0 and (result == 0) == (@landed() == @marks.size and @strays.is_empty())

  misses = @misses()
  mistimed = min(count_near(misses, @strays, @pace), count_near(@strays, misses, @pace))
  @marks.size - @landed() + @strays.size - mistimed
}

pub fn Round.verdict(self) -> Verdict {
  // One slip or none is strong, two are ragged, and more are a stumble.
  claim (result == :strong) == (@slips() < 2) and (result == :stumble) == (@slips() > 2)

  // Leaving out a step and making up another, a beat or more away, is never running well.
  claim result != :strong or every miss in @misses() {
    every stray in @strays { (stray - miss).abs() < true_length(:one_beat, @pace) }
  }

  // A faithful echo is always rewarded, and standing still or drumming on the keys never is.
  claim if @landed() == @marks.size and @strays.is_empty() { result == :strong }
  claim if @landed() == 0 or @strays.size >= 3 { result == :stumble }

  slips = @slips()
  if slips <= 1 { :strong } else if slips == 2 { :ragged } else { :stumble }
}

// Steps are worth more the closer they follow the cart.
table step_points(gap: Gap) -> Int {
  :three_bars => 5
  :two_bars   => 10
  :one_bar    => 20
  :one_beat   => 40
}

// A step that lands scores 5, 10, 20 or 40 as the gap closes, and double within 45 ms.
spec fn worth(mark: Mark, gap: Gap) -> Int {
  plain = match gap {
    :three_bars => 5
    :two_bars => 10
    :one_bar => 20
    :one_beat => 40
  }

  match mark {
    :landed(off_ms) => if -45 <= off_ms <= 45 { 2 * plain } else { plain }
    :owed | :wrong_foot => 0
  }
}

pub fn Round.points(self) -> Int {
  claim result == @marks.sum(mark => worth(mark, @gap))

  sweet = @marks.count(mark => mark is :landed(off_ms) and is_sweet(off_ms))
  (@landed() + sweet) * step_points(@gap)
}
