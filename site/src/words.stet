// What the guide says. Between phrases it has about two seconds, so those lines are short.
import ./rules/chase { Chase }

pub const welcome =
  "Catch the Coconut Cart. F is your left foot, and J is your right. " + "Press Space to run."

pub fn for_cue(chase: Chase) -> Text {
  gap = chase.lead.gap.words
  was_strong = chase.done.last()?.verdict() == :strong
  news: Text = match chase.cue {
    :set_off => "Listen, then echo."
    :gaining if chase.lead.gap == :one_beat => "Reach for it!"
    :gaining => "Gaining."
    :holding => if was_strong { "Stay with it." } else { "Ragged." }
    :closer => "Closer! {gap}."
    :further => "Stumbled. {gap}."
    :trailing => "Still three bars."
    :caught => return "Caught it!"
    :escaped => return "It's over the edge!"
  }

  if chase.is_at_corner() { "{news} {chase.round.phrase.street}." } else { news }
}
