// What's on show during a rehearsal.
import ./button { CommandButton }
import ./running { Pad }

pub view BetweenTries() {
  <section class="rehearsal choices" aria-label="Rehearsal">
    <CommandButton command={:try_phrase} class="primary"/>
    <CommandButton command={:show_phrase}/>
    <CommandButton command={:previous_phrase}/>
    <CommandButton command={:next_phrase}/>
    <CommandButton command={:next_gap}/>
    <CommandButton command={:menu}/>
  </section>
}

pub view Trying() {
  <section class="trying" aria-label="The phrase">
    <Pad foot={:left} letter="F" label="Left foot"/>
    <Pad foot={:right} letter="J" label="Right foot"/>
  </section>
}
