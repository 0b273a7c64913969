// The last screen.
import ../chasing
import ../words
import ./button { CommandButton }
import ./progress { Progress }

pub view Outcome() {
  <hgroup class="title outcome">
    <h1>{words.headline(chasing.chase)}</h1>
    <p>{words.proverb(chasing.chase)}</p>
  </hgroup>
}

pub view Results() {
  <section class="resting" aria-label="How it went">
    <Progress chase={chasing.chase}/>
    <div class="choices">
      <CommandButton command={:again} class="primary"/>
      <CommandButton command={:rehearse}/>
      <CommandButton command={:menu}/>
    </div>
  </section>
}
