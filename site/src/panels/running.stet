// What's on show during a chase: the figures, the two feet and the story so far.
import ../chasing
import ../feet
import ../pads
import ../rules/chase { Chase }
import ../rules/round { Footfall, Round }
import ../rules/route { District, Foot }
import ./button { CommandButton }

pub view Figures(chase: Chase, time: Int) {
  live is_echoing = chase.round.is_runners_turn(time)

  <dl class="figures">
    <div>
      <dt>"The cart's lead"</dt>
      <dd id="lead">
        if chase.cue == :caught { "None!" } else { "{chase.lead.gap.words}" }
      </dd>
    </div>
    if not chase.is_over() {
      <div class="turn" class.yours={@is_echoing}>
        <dt>{chase.round.phrase.street}</dt>
        <dd id="turn">
          if @is_echoing { "Run!" } else { "Listen" }
        </dd>
      </div>
    }
    <div><dt>"Score"</dt><dd id="score">{chase.score().with_commas()}</dd></div>
  </dl>
}

pub view Running() {
  <section class="running" aria-label="The chase">
    <Pad foot={:left} letter="F" label="Left foot"/>
    <Progress chase={chasing.chase}/>
    <Pad foot={:right} letter="J" label="Right foot"/>
  </section>
}

pub view Paused() {
  <section class="resting" aria-label="Paused">
    <Progress chase={chasing.chase}/>
    <div class="choices">
      <CommandButton command={:resume} class="primary"/>
      <CommandButton command={:rehearse}/>
      <CommandButton command={:menu}/>
    </div>
  </section>
}

pub view Pad(foot: Foot, letter: Str, label: Str) {
  <button
    class="plain pad {foot.name}"
    aria-label={label}
    tabindex="-1"
    on.pointerdown={
      pads.touch(event.id)
      feet.step(foot, event.time_stamp)
    }
    on.pointerup={pads.lift(event.id)}
    on.pointerleave={pads.lift(event.id)}
  >
    <strong>{letter}</strong>
    <span>{label}</span>
    if pads.flash is some(flash) and flash.foot == foot {
      <span class="flash" key={flash.number}>{remark(flash.footfall)}</span>
    }
  </button>
}

fn remark(footfall: Footfall) -> Text {
  match footfall {
    :landed(_, off_ms) if round.is_sweet(off_ms) => "Spot on"
    :landed(_, off_ms) => if off_ms < 0 { "A touch early" } else { "A touch late" }
    :wrong_foot => "Other foot"
    :stray => "No step there"
    :free => ""
  }
}

// A column for each phrase, which is as tall as the cart's lead was.
pub view Progress(chase: Chase) {
  <ol class="streets" aria-label="The cart's lead in each phrase">
    for district in District.all {
      <li class.here={district == chase.round.phrase.district}>
        <div class="phrases">
          for i, phrase in chase.route.phrases key i {
            if phrase.district != district { continue }
            if chase.done.get(i) is some(done) {
              <FinishedPhrase done={done}/>
            } else if i == chase.done.size and not chase.is_over() {
              <span class="phrase current {chase.lead.gap.name}"></span>
            } else {
              <span class="phrase"></span>
            }
          }
        </div>
        {district.title}
      </li>
    }
  </ol>
}

view FinishedPhrase(done: Round) {
  live summary =
    "{done.gap.words}, {done.verdict().name}: {done.landed()} of {done.marks.size} steps"

  <span
    class="phrase {done.gap.name} {done.verdict().name}"
    role="img"
    title={@summary}
    aria-label={@summary}
  >
    <span class="fraction"><span>{done.landed()}</span><span>{done.marks.size}</span></span>
  </span>
}
