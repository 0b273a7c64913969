// What the player has chosen. The route is kept in the address, so that a link shares it.
import json { Json }
import router
import storage
import ./rules/hearing { ExtraDelay }
import ./rules/pace { Pace }
import ./rules/route { Seed }

data Saved {
  pace: Pace = :jog,
  extra_delay: ExtraDelay = 0,
  has_voice: Bool = true,
  is_dark: Bool = false,
  is_muted: Bool = false,
  best_by_pace: Map<Text, Int> = Map(),
}

Saved is Json

// A change that can't be saved still holds until the page is left. A notice would cover the
// controls, so the guide gives a warning instead, for the first such change alone.
live saved = storage.slot("settings", Saved {}, shows_notice: false)
pub live has_save_failed = @saved.has_failed

pub live pace = @saved.value.pace
pub live extra_delay: ExtraDelay = @saved.value.extra_delay
pub live has_voice = @saved.value.has_voice
pub live is_dark = @saved.value.is_dark
pub live is_muted = @saved.value.is_muted
pub live seed: Seed = seed_in(router.query("route")) else 1

fn seed_in(text: Text?) -> Seed? { Seed.of(try text?.to_int()) }

pub fn choose_route(chosen: Seed) { router.replace("?route={chosen}") }
pub fn choose_pace(chosen: Pace) { @saved.change(it => it.pace = chosen) }
pub fn set_extra_delay(delay: ExtraDelay) { @saved.change(it => it.extra_delay = delay) }
pub fn toggle_voice() { @saved.change(it => it.has_voice = not it.has_voice) }
pub fn toggle_dark() { @saved.change(it => it.is_dark = not it.is_dark) }
pub fn set_muted(chosen: Bool) { @saved.change(it => it.is_muted = chosen) }

pub fn best_at(run_at: Pace) -> Int { @saved.value.best_by_pace.get(run_at.name) else 0 }

pub fn record_score(run_at: Pace, score: Int) {
  @saved.change(it => {
    edit kept = it.best_by_pace.get_or_insert(run_at.name, 0)
    kept = max(kept, score)
  })
}
