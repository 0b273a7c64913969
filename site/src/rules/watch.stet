// Notices when the device cuts the sound. A browser usually reports that, but it may only leave the
// music's clock standing. All times are in milliseconds.
import ./hearing { Clocks }
import ./pace { Pace }

// How far the music's clock may fall behind the page's, before its first note and after it.
const slow_start_ms = 3000
const standstill_ms = 500

// The music's clock moves in jumps, so it's often this far behind with nothing wrong.
const jump_ms = 100

// While it's `in_doubt`, the sound is slow to start, or may be about to turn out cut.
pub type Sound = playing | in_doubt | cut

// `moved` is the latest reading at which the music had moved on. Until the `first_note`, it's the
// one at which the sound was asked for.
pub type Watch { first_note: Int, moved: Clocks }

pub fn Watch.new(asked: Clocks) -> Watch { Watch { first_note: asked.earliest(), moved: asked } }

pub fn Watch.look(edit self, now: Clocks) -> Sound {
  spec is_reported = now.stops != old @moved.stops
  spec has_started = old (@moved.sent >= @first_note)
  spec silence = (now.page_time - now.sent) - old (@moved.page_time - @moved.sent)

  // A reported stop is a cut, however short. So is half a second's silence, or three at the start.
  claim (result == :cut) == (is_reported or silence >= 3000 or (has_started and silence >= 500))

  // No silence that passes for playing can reach from a phrase's last step to its verdict.
  claim every pace: Pace {
    result != :playing or silence < pace.tick_ms - pace.window_ms
  }

  // A silence is timed from its beginning, however often it's looked at.
  claim if now.sent == old @moved.sent or now.sent < @first_note { identical(self, old self) }
  claim if result != :cut and now.sent >= @first_note { @moved.sent == now.sent }

  behind = (now.page_time - @moved.page_time) - (now.sent - @moved.sent)
  allowed = if @moved.sent < @first_note { slow_start_ms } else { standstill_ms }
  if now.stops != @moved.stops or behind >= allowed { return :cut }
  if now.sent != @moved.sent and now.sent >= @first_note { @moved = now }
  if behind <= jump_ms { :playing } else { :in_doubt }
}
