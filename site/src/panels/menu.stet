// The first screen, where the pace and the route are chosen.
import ../controls
import ../entries
import ../rules/pace { Pace }
import ../settings
import ./button { Button, CommandButton }
import ./number_field { NumberField }

pub view Title() {
  <hgroup class="title">
    <h1>"Catch the Coconut Cart"</h1>
    <p>
      "It's loose in Mombasa, and you can hear all that it hits. Tap each rhythm back to gain on it."
    </p>
  </hgroup>
}

pub view Menu() {
  <section class="menu" aria-label="Choose a run">
    <div class="paces" role="group" aria-label="Pace">
      for pace in Pace.all {
        <Button
          class="plain"
          aria-label={pace.title}
          aria-pressed={pace == settings.pace}
          on.click={controls.choose_pace(pace)}
        >
          <strong>{pace.title}</strong>
          <span>{pace.meaning}</span>
          if settings.best_at(pace) > 0 {
            <span class="best">"Best {settings.best_at(pace).with_commas()}"</span>
          }
        </Button>
      }
    </div>
    <div class="choices">
      <CommandButton command={:start} class="primary"/>
      <label>
        "Route"
        <NumberField
          inputmode="numeric"
          in_use={settings.seed}
          on.entry={entries.hold(:route(value))}
        />
      </label>
      <CommandButton command={:new_route}/>
      <CommandButton command={:rehearse}/>
    </div>
  </section>
}
