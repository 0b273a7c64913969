// The screens that the game can be on.

// `rehearsing` is between tries. The delay's screen goes back to wherever it was opened from.
pub type Stage =
  | menu
  | running
  | paused
  | finished
  | rehearsing
  | trying
  | showing
  | delay(opened_from: Origin)

pub type Origin = menu | rehearsal

// The cart is sounding its phrases or its ending, and the two pads are up.
pub fn Stage.is_under_way(self) -> Bool { self is :running | :trying | :showing }

pub fn Stage.is_rehearsal(self) -> Bool { self is :rehearsing | :trying | :showing }

// These screens are for making choices, and the others for play.
pub fn Stage.is_setup(self) -> Bool { self is :menu | :delay(_) }
