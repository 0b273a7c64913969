// The screen that the game is on.
import ./measuring
import ./pads
import ./stage { Stage }

pub var stage = Stage.menu

// The focus goes back to the game itself, since the button that had it is about to go.
pub fn enter(next: Stage) {
  if @stage.is_under_way() { pads.keep(@stage) }
  @stage = next
  pads.clear_flash()
  measuring.stop()
  Window.focus("game")
}
