// What the guide says. Between phrases it has about two seconds, so those lines are short.
import ./rules/chase { Chase }

pub const welcome =
  "Catch the Coconut Cart. F is your left foot, and J is your right. " + "Press Space to run."

pub fn for_cue(chase: Chase) -> Text {
  gap = chase.lead.gap.words
  was_strong = chase.done.last()?.verdict() == :strong
  news: Text = match chase.cue {
    :set_off => "Listen, then echo."
    :gaining if chase.lead.gap == :one_beat => "Reach for it!"
    :gaining => "Gaining."
    :holding => if was_strong { "Stay with it." } else { "Ragged." }
    :closer => "Closer! {gap}."
    :further => "Stumbled. {gap}."
    :trailing => "Still three bars."
    :caught => return "Caught it!"
    :escaped => return "It's over the edge!"
  }

  if chase.is_at_corner() { "{news} {chase.round.phrase.street}." } else { news }
}

pub fn headline(chase: Chase) -> Text {
  if chase.cue == :caught { "You caught the cart!" } else { "Into the harbour" }
}

pub fn tally(chase: Chase, best_before: Int) -> Text {
  landed = chase.done.sum(round => round.landed())
  owed = chase.done.sum(round => round.marks.size)
  figures = "{landed} of {owed} steps, for {chase.score().with_commas()} points."
  if chase.score() > best_before { return "{figures} That's your best at this pace." }
  if best_before == 0 { figures } else { "{figures} Your best is {best_before.with_commas()}." }
}

// A Swahili proverb, of the kind that's printed on a kanga.
pub fn proverb(chase: Chase) -> Text {
  if chase.cue == :caught {
    return "Mvumilivu hula mbivu. The patient one eats ripe fruit."
  }

  "Kuteleza si kuanguka. To slip is not to fall."
}
