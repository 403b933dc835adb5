// How one drop wanders. Speeds are in the picture's units a second.
import ./canal { Canal, Station, half_width, pond_radius, pond_stations }
import ./paddle { Paddle }
import ./planks { Plank, are_on_same_sides }
import ./sky { tick_seconds }
import ./valley { Plot }
import ./vector { Vector, heading }
import ./water { Drop, drop_count }

const pond_current = 13.0
const first_current = 40.0
const last_current = 14.0
const wander_speed = 15.0
const settle_speed = 12.0
const lure_speed = 62.0
const shove_speed = 85.0
const top_speed = 190.0

// A drop notices an open gate from this far away.
const lure_range = 50.0

// A drop keeps its middle this far from a plank's, and backs off at this speed from one that's laid
// on top of it. It feels for a plank from so many stations away.
const plank_room = 7.0
const back_off_speed = 30.0
const plank_sight = 8

// Drops begin in the pond, packed like the seeds of a sunflower.
pub fn drop_in_pond(canal: Canal, id: Int) -> Drop {
  golden_angle = 2.399963
  distance = (pond_radius - 6.0) * (F64(id) / F64(drop_count)).sqrt()
  position = canal.stations[0].center + heading(F64(id) * golden_angle) * distance
  station = canal.follow(0, position)
  Drop { id, position: canal.kept_inside(station, position), station }
}

// All that a drop heeds during one tick.
pub data Surroundings {
  canal: read Canal,
  open_plots: [Plot],
  planks: [Plank],
  paddle: Paddle,
  tick: Int,
}

// Gives the drop as it is one tick later.
pub fn Surroundings.step(self, drop: Drop, shove: Vector) -> Drop {
  claim result.id == drop.id and are_on_same_sides(drop, result, @planks)

  wish = @tempted(drop, @drift(drop))
  urge = wish + shove * shove_speed + @paddle.urge_at(drop.position)
  stride = drop.velocity.toward(urge.limited_to(top_speed), 0.25) * tick_seconds
  tried = @short_of_planks(drop, drop.position + stride)
  station = @canal.follow(drop.station, tried)

  // That rests on the canal's shape and on rounding, so a step that would still cross isn't taken.
  if @planks.any(plank => plank.is_below(station) != plank.is_below(drop.station)) {
    return Drop { ..drop, velocity: Vector {} }
  }

  position = @canal.kept_inside(station, tried)
  Drop { id: drop.id, position, velocity: (position - drop.position) / tick_seconds, station }
}

// Cuts a step short at a plank, and leaves the part of it that runs along the plank.
fn Surroundings.short_of_planks(self, drop: Drop, wanted: Vector) -> Vector {
  var point = wanted
  for plank in @planks {
    if (plank.station - drop.station).abs() > plank_sight { continue }
    middle = plank.middle(@canal)
    away = plank.downstream(@canal) * (if plank.is_below(drop.station) { -1.0 } else { 1.0 })
    room = min((drop.position - middle).dot(away) + back_off_speed * tick_seconds, plank_room)
    point += away * max(room - (point - middle).dot(away), 0.0)
  }

  point
}

// The nearer a drop comes to an open gate, the more it forgets where it was going. Those along the
// far bank mostly get by, which is how a herd is split.
fn Surroundings.tempted(self, drop: Drop, wish: Vector) -> Vector {
  for plot in @open_plots {
    to_gate = plot.gate - drop.position
    temptation = 2.0 * (1.0 - to_gate.length() / lure_range)
    if temptation > 0.0 {
      return wish.toward(to_gate.with_length(lure_speed), min(temptation, 1.0))
    }
  }

  wish
}

// A drop in a pool snuggles up to the outer bank, and any other wanders along with the current.
fn Surroundings.drift(self, drop: Drop) -> Vector {
  station = @canal.stations[drop.station]
  if @canal.is_in_pool(drop.station, drop.position) {
    return (drop.position - station.center).with_length(settle_speed)
  }

  station.downstream * @current(drop.station) + whim(drop.id, @tick)
}

// The current tires on the way, so the far end takes the most shooing.
fn Surroundings.current(self, station: Int) -> F64 {
  if station < pond_stations - 8 { return pond_current }
  first_current + (last_current - first_current) * F64(station) / F64(@canal.stations.size)
}

// Each drop turns round at a pace of its own.
fn whim(id: Int, tick: Int) -> Vector {
  pace = F64(id % 13 - 6) * 0.35 + 0.17
  heading(F64(id) + pace * F64(tick) * tick_seconds) * wander_speed
}
