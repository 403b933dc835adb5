// The player's paddle, and how it shoos the drops.
import ./sky { tick_seconds }
import ./vector { Vector }

pub const shoo_range = 60.0
pub const slap_range = 150.0
pub const slap_ticks = 12

const ticks_between_slaps = 24
const shoo_speed = 520.0
const slap_speed = 460.0
const sweep_range = 80.0
const fastest_sweep = 170.0

// `position` is none while the paddle is out of the picture.
pub data Paddle {
  position: Vector? = none,
  velocity: Vector = Vector {},
  slapped_at: Vector = Vector {},
  ticks_since_slap: Int = ticks_between_slaps,
}

// Takes the paddle to where the player holds it for this tick.
pub fn Paddle.move_to(edit self, next: Vector?) {
  var step = Vector {}
  if @position is some(from) and next is some(to) { step = to - from }
  @velocity = @velocity.toward((step / tick_seconds).limited_to(fastest_sweep), 0.4)
  @position = next
  @ticks_since_slap += 1
}

// Returns false if the paddle is still rising from the last slap.
pub fn Paddle.slap(edit self, at: Vector) -> Bool {
  if @ticks_since_slap < ticks_between_slaps { return false }
  @slapped_at = at
  @ticks_since_slap = 0
  true
}

// A drop runs from the blade, is swept along by its wake, and bolts from a slap.
pub fn Paddle.urge_at(self, point: Vector) -> Vector {
  var urge = Vector {}
  if @position is some(blade) and blade.distance_to(point) < sweep_range {
    urge = away_from(blade, point, shoo_range) * shoo_speed + @velocity
  }

  if @ticks_since_slap < slap_ticks {
    urge += away_from(@slapped_at, point, slap_range) * slap_speed
  }

  urge
}

// A push whose length falls from 1 beside `source` to 0 at `range`.
fn away_from(source: Vector, point: Vector, range: F64) -> Vector {
  away = point - source
  away.with_length(max(0.0, 1.0 - away.length() / range))
}
