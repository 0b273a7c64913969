// How far ahead the cart is, and how each phrase changes that.

pub table Gap | beats: Int | words: Str {
  three_bars  | 12         | "Three bars"
  two_bars    | 8          | "Two bars"
  one_bar     | 4          | "One bar"
  one_beat    | 1          | "One beat"
}

pub type Verdict = strong | ragged | stumble

// What the player is told between two phrases. Each has a sound of its own.
pub type Cue =
  | set_off
  | gaining
  | keeping_up
  | ragged
  | closer
  | further
  | trailing
  | caught
  | escaped

// How a player who hears a cue takes their last phrase to have gone.
pub spec fn Cue.tells(self) -> Verdict? {
  match self {
    :gaining | :keeping_up | :closer | :caught => some(:strong)
    :ragged => some(:ragged)
    :further | :trailing => some(:stumble)
    :set_off | :escaped => none
  }
}

// `is_gaining` means that there has been a strong phrase at this gap, so another will close it.
pub data Lead { gap: Gap = :two_bars, is_gaining: Bool = false }

table closer(gap: Gap) -> Gap {
  :three_bars => :two_bars
  :two_bars   => :one_bar
  else        => :one_beat
}

table further(gap: Gap) -> Gap {
  :one_beat => :one_bar
  :one_bar  => :two_bars
  else      => :three_bars
}

// The last beat can only be closed on the quay, where the hill levels out. That gives a good runner
// the whole round to play, and has the whole band there for the catch.
pub fn Lead.after(self, verdict: Verdict, is_on_quay: Bool) -> (Lead, Cue) {
  // The cue alone says how the phrase went.
  claim result.1.tells() == verdict

  // The cue tells the truth about the gap, and the gap never changes without it.
  claim (result.1 == :closer) == (result.0.gap.beats < @gap.beats)
  claim (result.1 == :further) == (result.0.gap.beats > @gap.beats)

  // The gap moves by one notch at most.
  claim (Int(result.0.gap) - Int(@gap)).abs() <= 1

  // A stumble loses ground unless there's none left to lose, and nothing else does.
  claim (result.1 == :further) == (verdict == :stumble and @gap != :three_bars)

  // A second strong phrase gains ground, and nothing else does.
  spec is_second = verdict == :strong and @is_gaining
  claim (result.1 == :closer) == (is_second and @gap != :one_beat)
  claim (result.1 == :caught) == (is_second and @gap == :one_beat and is_on_quay)
  claim result.0.is_gaining == match verdict {
    :strong => not @is_gaining and (is_on_quay or @gap != :one_beat)
    :ragged => @is_gaining
    :stumble => false
  }

  match verdict {
    :stumble if @gap == :three_bars => (Lead { gap: @gap }, :trailing)
    :stumble => (Lead { gap: further(@gap) }, :further)
    :ragged => (self, :ragged)
    :strong if @gap == :one_beat and not is_on_quay => (Lead { gap: @gap }, :keeping_up)
    :strong if not @is_gaining => (Lead { gap: @gap, is_gaining: true }, :gaining)
    :strong if @gap == :one_beat => (Lead { gap: @gap }, :caught)
    :strong => (Lead { gap: closer(@gap) }, :closer)
  }
}

// Nobody is told that they're gaining by a phrase that doesn't count: one more strong phrase closes
// the gap.
pub proof fn gaining_counts(lead: Lead, verdict: Verdict, is_on_quay: Bool) {
  spec first = lead.after(verdict, is_on_quay)
  claim if first.1 == :gaining { first.0.after(:strong, is_on_quay).1 is :closer | :caught }
}
