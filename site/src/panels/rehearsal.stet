// What's on show during a rehearsal.
import ../rules/rehearsal { Rehearsal }
import ../scene/chart { Chart }
import ../screen
import ../settings
import ./button { CommandButton }
import ./pad { Pad }

pub view Rehearsed(rehearsal: Rehearsal, time: Int) {
  live round = rehearsal.chase.round
  live is_echoing = screen.stage == :trying and @round.is_runners_turn(time)

  <div class="figures charted">
    <div><small>"The cart's lead"</small><strong id="lead">{@round.gap.words}</strong></div>
    <div class.yours={@is_echoing}>
      <small>{@round.phrase.street}</small>
      <strong id="turn">
        if @is_echoing { "Run!" } else { "Phrase {rehearsal.index + 1}" }
      </strong>
    </div>
    if not settings.is_dark { <Chart round={@round} is_judged={rehearsal.is_judged}/> }
  </div>
}

pub view BetweenTries() {
  <section class="rehearsal" aria-label="Rehearsal">
    <CommandButton command={:try_phrase} class="primary"/>
    <CommandButton command={:show_phrase}/>
    <CommandButton command={:previous_phrase}/>
    <CommandButton command={:next_phrase}/>
    <CommandButton command={:next_gap}/>
    <CommandButton command={:menu}/>
  </section>
}

pub view Trying() {
  <section class="trying" aria-label="The phrase">
    <Pad foot={:left} letter="F" label="Left foot"/>
    <Pad foot={:right} letter="J" label="Right foot"/>
  </section>
}
