// Where things are in the picture. The runner stays put, and the street slides past.
import ../audio/finale
import ../rules/chase { Chase }
import ../rules/lead { Gap }
import ../rules/round { Round }
import ../rules/route { District, Hit }

pub const runner_x = 240.0
pub const ground_y = 430.0

// The cart's wheel is this far ahead of a runner who's holding its handle.
const handle_distance = 182.0

// From here, an escaping cart lands inside the picture.
const splash_distance = 580.0

// How long an escaping cart is in the air.
pub const fall_ms = 600

table distance_at(gap: Gap) -> F64 {
  :three_bars => 840.0
  :two_bars   => 700.0
  :one_bar    => 480.0
  :one_beat   => 260.0
}

// `distance` is from the runner to the cart. `along_street` starts again at each corner, where
// `clarity` dips to 0 while the scenery is changed.
pub data Camera {
  time: Int = 0,
  distance: F64 = 700.0,
  travelled: F64 = 0.0,
  district: District = :tusks,
  along_street: F64 = 0.0,
  clarity: F64 = 1.0,
}

// Already in a round's street, and at its distance.
pub fn Camera.before(round: Round, time: Int) -> Camera {
  Camera { time, distance: distance_at(round.gap), district: round.phrase.district }
}

// The ground takes exactly one gap to get from the cart to the runner, so it rushes by faster as
// they close. This is in pixels a millisecond.
pub fn Camera.speed(self, round: Round) -> F64 { @distance / F64(round.gap_ms()) }

pub fn Camera.x_of(self, round: Round, hit: Hit) -> F64 {
  runner_x + F64(round.due(hit) - @time) * @speed(round)
}

// How much a narrow screen can enlarge the picture, and still show the runner and the cart.
pub fn Camera.zoom(self, chase: Chase) -> F64 {
  margins = if chase.cue == :escaped { 460.0 } else { 240.0 }
  1200.0 / (@distance + margins)
}

pub fn Camera.has_stopped(self, chase: Chase) -> Bool {
  match chase.cue {
    :escaped => @time >= finale.starts(chase) - fall_ms
    :caught => @time >= finale.last_note(chase)
    else => false
  }
}

pub fn Camera.follow(edit self, chase: Chase, heard: Int) {
  elapsed = F64(max(0, heard - @time))
  @time = max(@time, heard)
  target = match chase.cue {
    :caught => handle_distance
    :escaped => splash_distance
    else => distance_at(chase.round.gap)
  }

  @distance = toward(@distance, target, 0.16 * elapsed)
  if not @has_stopped(chase) {
    @travelled += @speed(chase.round) * elapsed
    @along_street += @speed(chase.round) * elapsed
  }

  district = chase.round.phrase.district
  @clarity = toward(@clarity, if @district == district { 1.0 } else { 0.0 }, elapsed / 600.0)
  if @clarity == 0.0 { (@district, @along_street) = (district, 0.0) }
}

fn toward(from: F64, to: F64, most: F64) -> F64 { from + (to - from).clamp(-most, most) }

// The numbers of the tiles that show, in a strip that has slid this far. A wide window sees past
// both ends of the picture's own 1,200 pixels.
pub fn tiles(slid: F64, width: F64) -> List<Int> {
  first = ((slid - 500.0) / width).floor().to_int_clamped()
  List.filled_by((2100.0 / width).ceil().to_int_clamped() + 1, i => first + i)
}
