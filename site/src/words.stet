// All that the guide says, by subject. The names of the commands, paces, gaps and streets, and what
// each pace means, come from their own tables.
import ./commands
import ./rules/chase { Chase }
import ./rules/coach { Tip }
import ./rules/lead { Verdict }
import ./rules/pace { Pace, beat_ticks }
import ./rules/rehearsal { Rehearsal }

// The first screen and the settings.

pub const welcome = "Catch the Coconut Cart. Listen to the cart, and after the whistle, tap its "
  + "rhythm back. F is your left foot, and J is your right. Press Space to run, R to rehearse, or "
  + "H for help."

pub const opening = "Sound on. Try your feet with F and J, then press Space."
pub const back_at_menu = "Back at the Tusks. Press Space to run."
pub const not_kept = "This device won't keep your settings or scores."

pub fn for_pace(pace: Pace) -> Text { "{pace.title}. {pace.meaning}" }
pub fn for_route(seed: Int) -> Text { "Route {seed}." }

pub fn route_refused(in_use: Int) -> Text {
  "A route is a whole number from 1 to 9,999. Still route {in_use}."
}

pub fn for_voice(is_on: Bool) -> Text {
  if is_on { "Spoken guide on." } else { "Spoken guide off." }
}

pub fn for_lights(is_dark: Bool) -> Text {
  if is_dark { "Lights out." } else { "Lights on." }
}

// Muting, and trouble with the sound.

pub const muted = "Muted. M brings the sound back."
pub const unmuted = "Sound on."
pub const needs_sound = "That needs the sound. M brings it back."
pub const no_speaker = "This browser can't make sound, and the game needs it."
const sound_stopped = "The sound stopped"

// The speaker's delay.

pub const delay_keys =
  "Press Space, then tap F once with each of the twelve knocks. Escape goes back."

pub const check_begun = "Tap along."
pub const check_cut = "{sound_stopped}, so nothing has changed. Space tries again."

pub const check_unsteady = "That needs one steady tap within half a second of each knock, so "
  + "nothing has changed. Space tries again."

pub fn for_delay(ms: Int) -> Text { "Allowing for {ms} milliseconds." }
pub fn delay_measured(ms: Int) -> Text { "{for_delay(ms)} Escape goes back." }

pub fn delay_refused(in_use: Int) -> Text {
  "The delay is a whole number from minus 100 to 500. Still allowing for {in_use} milliseconds."
}

// The help.

// Each has a heading and an explanation.
pub const lessons: List<(Text, Text)> = [
  (
    "Listen, then echo.",
    "The cart rattles out two bars. A beat after the whistle, tap them back. Low notes are your "
      + "left foot, F. High notes are your right, J. The arrow keys work too, and Escape pauses.",
  ),
  (
    "Close the gap.",
    "A phrase with one slip or none is strong. Two strong phrases take you from two bars behind "
      + "to one, and two more to a single beat. There's no whistle then: just follow every knock "
      + "one beat later. Three slips in a phrase are a stumble, and the cart draws away.",
  ),
  (
    "Hear where you are.",
    "Between phrases, three brass cups mean that you're gaining. A single cup means a ragged "
      + "phrase: two slips, and no ground lost. Two rising trumpet notes mean a strong phrase a "
      + "beat behind, which is as close as you can get before the quay. A rising flute means "
      + "closer, and a falling one means a stumble. Then a bell rings once for each bar of the "
      + "gap, or flutters for a beat.",
  ),
  (
    "Catch it on the quay.",
    "Two strong phrases there, a beat behind, and the handle is yours. After four comes the water.",
  ),
  (
    "Rehearse a phrase.",
    "R lets you try any phrase as often as you like, and a coach tells you what went wrong. From a "
      + "pause or the results, it takes the phrase where you slipped most.",
  ),
]

pub const help_closed = "Press Space to run."

pub fn help() -> Text {
  read_out = lessons.map(((heading, text)) => "{heading} {text}").join(" ")
  keys = commands.offered(:menu).map(it => "{it.keys.upper_ascii()}: {it.label}.").join(" ")
  "{read_out} Escape closes this, and then the keys are: {keys}"
}

// A chase.

pub const set_off = "Listen, then echo."

// Between phrases the guide has about two seconds, so these lines are short.
pub fn for_cue(chase: Chase) -> Text {
  gap = chase.lead.gap.words
  news: Text = match chase.cue {
    :set_off => set_off
    :gaining if chase.lead.gap == :one_beat => "Reach for it!"
    :gaining => "Gaining."
    :keeping_up => "Stay with it."
    :ragged => "Ragged."
    :closer => "Closer! {gap}."
    :further => "Stumbled. {gap}."
    :trailing if times_trailing(chase) == 2 => "Escape, then R, to rehearse."
    :trailing => "Still three bars."
    :caught => return "Caught it!"
    :escaped => return "It's over the edge!"
  }

  if chase.is_at_corner() { "{news} {chase.round.phrase.street}." } else { news }
}

fn times_trailing(chase: Chase) -> Int {
  chase.done.count(round => round.gap == :three_bars and round.verdict() == :stumble)
}

pub fn paused(is_cut: Bool) -> Text {
  news: Text = if is_cut { sound_stopped } else { "Paused" }
  "{news}. Space takes this phrase again, and Escape gives up."
}

pub fn resumed(chase: Chase) -> Text { "{chase.lead.gap.words} behind. Listen." }

// The results. The headline and the proverb are only shown.

pub fn results(chase: Chase, best_before: Int) -> Text {
  "{tally(chase, best_before)} Space runs again, R rehearses, and Escape goes back."
}

fn tally(chase: Chase, best_before: Int) -> Text {
  landed = chase.done.sum(round => round.landed())
  owed = chase.done.sum(round => round.marks.size)
  figures = "{landed} of {owed} steps, for {chase.score().with_commas()} points."
  if chase.score() > best_before { return "{figures} That's your best at this pace." }
  if best_before == 0 { figures } else { "{figures} Your best is {best_before.with_commas()}." }
}

pub fn headline(chase: Chase) -> Text {
  if chase.cue == :caught { "You caught the cart!" } else { "Into the harbour" }
}

// A Swahili proverb, of the kind that's printed on a kanga.
pub fn proverb(chase: Chase) -> Text {
  if chase.cue == :caught {
    return "Mvumilivu hula mbivu. The patient one eats ripe fruit."
  }

  "Kuteleza si kuanguka. To slip is not to fall."
}

// A rehearsal.

pub const showing_begun = "Listen to the cart, then my echo."
pub const ready_to_try = "Space tries it."

pub fn for_rehearsal(rehearsal: Rehearsal) -> Text {
  street = rehearsal.chase.round.phrase.street
  "Phrase {rehearsal.index + 1}, {street}, {rehearsal.gap().words.lower_ascii()} behind."
}

pub fn rehearsal_opened(rehearsal: Rehearsal) -> Text {
  "{for_rehearsal(rehearsal)} Space tries it, and S shows you. Up and down change the phrase, and "
    + "G the gap. D is the delay, V the guide and L the lights. Escape goes back."
}

pub fn back_at_phrase(rehearsal: Rehearsal) -> Text { "{for_rehearsal(rehearsal)} {ready_to_try}" }

pub fn try_stopped(is_cut: Bool) -> Text {
  news: Text = if is_cut { sound_stopped } else { "Stopped" }
  "{news}. Space tries again."
}

pub fn try_judged(verdict: Verdict, tip: Tip, pace: Pace) -> Text {
  "{for_verdict(verdict)} {for_tip(tip, pace)}"
}

table for_verdict(verdict: Verdict) -> Str {
  :strong  => "Strong."
  :ragged  => "Ragged."
  :stumble => "Stumbled."
}

fn for_tip(tip: Tip, pace: Pace) -> Text {
  match tip {
    :no_steps => "No steps. Tap F for low notes, and J for high."
    :shifted(off_ms) if off_ms < 0 => "Right rhythm, but {length(-off_ms, pace)} early."
    :shifted(off_ms) => "Right rhythm, but {length(off_ms, pace)} late. "
      + "If you felt in time, D measures your speaker's delay."
    :other_foot(step) => "Step {step} was the other foot."
    :missed(step) => "You missed step {step}."
    :early(step) => "Step {step} was early."
    :late(step) => "Step {step} was late."
    :extra(0) => "An extra tap before step 1."
    :extra(step) => "An extra tap after step {step}."
    :clean => "Clean."
  }
}

fn length(ms: Int, pace: Pace) -> Text {
  if (ms - pace.ms(beat_ticks)).abs() <= 100 {
    "a beat"
  } else {
    "{(ms + 5) / 10 * 10} milliseconds"
  }
}
