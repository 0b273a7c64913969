// What's on show during a chase, and while it's paused.
import ../chasing
import ../rules/chase { Chase }
import ./button { CommandButton }
import ./pad { Pad }
import ./progress { Progress }

pub view Figures(chase: Chase, time: Int) {
  live is_echoing = chase.round.is_runners_turn(time)

  <dl class="figures">
    <div>
      <dt>"The cart's lead"</dt>
      <dd id="lead">
        if chase.cue == :caught { "None!" } else { "{chase.lead.gap.words}" }
      </dd>
    </div>
    if not chase.is_over() {
      <div class="turn" class.yours={@is_echoing}>
        <dt>{chase.round.phrase.street}</dt>
        <dd id="turn">
          if @is_echoing { "Run!" } else { "Listen" }
        </dd>
      </div>
    }
    <div><dt>"Score"</dt><dd id="score">{chase.score().with_commas()}</dd></div>
  </dl>
}

pub view Running() {
  <section class="running" aria-label="The chase">
    <Pad foot={:left} letter="F" label="Left foot"/>
    <Progress chase={chasing.chase}/>
    <Pad foot={:right} letter="J" label="Right foot"/>
  </section>
}

pub view Paused() {
  <section class="resting" aria-label="Paused">
    <Progress chase={chasing.chase}/>
    <div class="choices">
      <CommandButton command={:resume} class="primary"/>
      <CommandButton command={:rehearse}/>
      <CommandButton command={:menu}/>
    </div>
  </section>
}
