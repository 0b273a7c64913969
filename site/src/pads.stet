// A player can't see every stop coming, so the pads stay under their thumbs until those are still.
import ./game { Stage }

const still_time = 2s

// The stage whose pads are still up, though it's over.
pub var left_over: Stage? = none

// The fingers that are on a pad, and how many have come and gone.
var fingers = Set<Int>()
var lifts = 0

pub fn keep(stage: Stage) { @left_over = stage }

pub fn put_away() {
  @left_over = none
  @fingers = Set()
}

pub fn touch(finger: Int) { _ = @fingers.add(finger) }

pub fn lift(finger: Int) {
  if @fingers.swap_remove(finger) { @lifts += 1 }
}

task give_way {
  run while @left_over is not none and @fingers.is_empty()
  restart on @lifts

  await sleep(still_time)
  put_away()
}
