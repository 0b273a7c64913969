// The screen that measures the speaker's delay.
import ../entries
import ../settings
import ./button { CommandButton }
import ./number_field { NumberField }
import ./pad { Pad }

pub view DelayTitle() {
  <hgroup class="title">
    <h1>"Speaker delay"</h1>
    <p>"Wireless speakers can play later than your browser knows. Measure it once, by ear."</p>
  </hgroup>
}

pub view Delay() {
  <section class="resting" aria-label="Sound check">
    <Pad foot={:left} letter="F" label="Tap with the knocks"/>
    <div class="choices">
      <CommandButton command={:measure} class="primary"/>
      <label>
        "Extra milliseconds"
        <NumberField in_use={settings.extra_delay} on.entry={entries.hold(:delay(value))}/>
      </label>
    </div>
  </section>
}
