// The two pads. A player can't see every stop coming, so they stay under the thumbs until those are
// still.
import ./rules/round { Footfall }
import ./rules/route { Foot }
import ./stage { Stage }

const still_time = 2s

// The stage whose pads are still up, though it's over.
pub var left_over: Stage? = none

// The fingers that are on a pad, and how many have come and gone.
var fingers = Set<Int>()
var lifts = 0

// The latest step, which its pad shows. `number` counts them, so that two alike can be told apart.
pub data Flash { number: Int, foot: Foot, footfall: Footfall }

pub var flash: Flash? = none

pub fn show_flash(foot: Foot, footfall: Footfall) {
  @flash = Flash { number: (@flash?.number else 0) + 1, foot, footfall }
}

pub fn clear_flash() { @flash = none }

pub fn keep(stage: Stage) { @left_over = stage }

pub fn put_away() {
  @left_over = none
  @fingers = Set()
}

pub fn touch(finger: Int) { _ = @fingers.add(finger) }

pub fn lift(finger: Int) {
  if @fingers.swap_remove(finger) { @lifts += 1 }
}

task give_way {
  run while @left_over is not none and @fingers.is_empty()
  restart on @lifts

  await sleep(still_time)
  put_away()
}
