// Works out what the player was hearing when they tapped. All times are in milliseconds.

// The time that it takes to hand a round's notes to the speaker, with plenty to spare.
const handover_ms = 120

// Delay that the browser doesn't know about, as with many wireless headphones.
pub type ExtraDelay = Int where -100 <= it <= 500

// The two clocks at one instant. The music has been `sent` up to a point, and the browser says that
// it takes `latency` to come out. `page_time` is the clock that stamps key presses. `stops` counts
// the times that the browser has said that the music's clock stopped.
pub data Clocks { sent: Int, latency: Int, page_time: Int, stops: Int = 0 }

// The point in the music that was reaching the player's ears at `stamp`, by the page's clock.
pub fn Clocks.heard_at(self, stamp: Int, extra: ExtraDelay) -> Int {
  @sent - (@page_time - stamp) - @latency - extra
}

pub fn Clocks.earliest(self) -> Int {
  claim result >= @sent + 100

  @sent + handover_ms
}

// A tap made just as a note arrives is dead on that note, however slow the speaker is and however
// long the page takes to notice the tap.
pub proof fn delay_costs_nothing(
  note: u32,
  started: u32,
  latency: u16,
  extra: ExtraDelay,
  busy: u16,
) {
  spec arrives = Int(started) + note + latency + extra
  spec clocks = Clocks { sent: arrives + busy - started, latency, page_time: arrives + busy }
  claim clocks.heard_at(arrives, extra) == note
}
