// The last screen.
import ../game
import ../words
import ./button { CommandButton }
import ./running { Progress }

pub view Outcome() {
  <hgroup class="title outcome">
    <h1>{words.headline(game.chase)}</h1>
    <p>{words.proverb(game.chase)}</p>
  </hgroup>
}

pub view Results() {
  <section class="resting" aria-label="How it went">
    <Progress chase={game.chase}/>
    <div class="choices">
      <CommandButton command={:again} class="primary"/>
      <CommandButton command={:rehearse}/>
      <CommandButton command={:menu}/>
    </div>
  </section>
}
