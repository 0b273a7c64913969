// The screen that measures the speaker's delay.
import ../measuring
import ../rules/hearing { ExtraDelay }
import ../settings
import ./button { CommandButton }
import ./running { Pad }

pub view DelayTitle() {
  <hgroup class="title">
    <h1>"Speaker delay"</h1>
    <p>"Wireless speakers can play later than your browser knows. Measure it once, by ear."</p>
  </hgroup>
}

pub view Delay() {
  <section class="resting" aria-label="Sound check">
    <Pad foot={:left} letter="F" label="Tap with the knocks"/>
    <div class="choices">
      <CommandButton command={:measure} class="primary"/>
      <label>
        "Extra milliseconds"
        <input
          value={settings.extra_delay}
          on.change={settings.set_extra_delay(value)}
          on.keydown.escape={keep_typed(value)}
          on.keydown.enter={Window.focus("game")}
        />
      </label>
    </div>
  </section>
}

// Escape takes the field away, and one that's removed sends no change.
fn keep_typed(text: Str) {
  number = text.trim().to_int() else return
  if ExtraDelay.of(number) is some(delay) { settings.set_extra_delay(delay) }
}
