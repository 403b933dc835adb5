// Lays out a valley from its seed: the lie of the land, the canal's bends, the farms and the
// habits.
import math { pi, tau }
import random { Rng }

import ./canal { Canal, half_width, hump }
import ./deal { deal_habits, is_fair_deal }
import ./habits { Habit }
import ./vector { Vector, heading, xy }
import ./water { Farm, farm_count }

pub const width = 1280.0
pub const height = 860.0

pub const last_seed = 99_999
pub type Seed = Int where 1 <= it <= last_seed, "Choose a valley from 1 to 99999."

// The canal crosses the picture three times, and turns round between.
const reach_y = [305.0, 545.0, 785.0]
const turn_radius = 120.0

// Where each farm would meet the canal if the land were flat.
const sites = [
  xy(450.0, reach_y[0]), xy(915.0, reach_y[0]),
  xy(905.0, reach_y[1]), xy(440.0, reach_y[1]),
  xy(450.0, reach_y[2]), xy(790.0, reach_y[2]), xy(1130.0, reach_y[2]),
]

// How far the gate is to one side of its field's middle.
pub const gate_offset = -58.0

// The valley is planned flat, and then the whole of it is rolled into hills, and perhaps mirrored.
// So whatever keeps clear on the plan keeps clear in the picture.
pub data Land { rise: F64, wavelength: F64, phase: F64, is_mirrored: Bool }

pub fn Land.lay(self, flat: Vector) -> Vector {
  x = if @is_mirrored { width - flat.x } else { flat.x }
  xy(x, flat.y + @rise * (flat.x * tau / @wavelength + @phase).sin())
}

// `site` is on the flat plan, and `gate` is the gate's mouth in the picture.
pub data Plot { site: Vector, gate: Vector, station: Int }

pub type Valley {
  pub readonly seed: Seed,
  pub readonly land: Land,
  pub readonly canal: Canal,
  pub readonly plots: List<Plot>,
  pub readonly habits: List<Habit>,
} where habits.size == farm_count and plots.size == farm_count
  claim is_fair_deal(@habits)

pub fn Valley.new(seed: Seed) -> Valley {
  var rng = random.new(seed)
  habits = deal_habits(edit rng)
  land = Land {
    rise: between(edit rng, 10.0, 22.0),
    wavelength: between(edit rng, 620.0, 980.0),
    phase: between(edit rng, 0.0, tau),
    is_mirrored: rng.chance(0.5),
  }

  dug = dig_canal(edit rng, land)
  plots = sites.map(site => {
    gate = land.lay(site + xy(gate_offset, -half_width))
    Plot { site, gate, station: dug.nearest_station(gate) }
  })

  Valley { seed, land, canal: dug, plots, habits }
}

// A point of a farm, measured from the middle of the canal below the middle of its field.
pub fn Valley.on_farm(self, farm: Farm, offset: Vector) -> Vector {
  @land.lay(@plots[farm].site + offset)
}

fn between(edit rng: Rng, low: F64, high: F64) -> F64 { low + (high - low) * rng.float() }

fn dig_canal(edit rng: Rng, land: Land) -> Canal {
  east = xy(between(edit rng, 985.0, 1025.0), reach_y[0] + turn_radius)
  west = xy(between(edit rng, 255.0, 300.0), reach_y[1] + turn_radius)
  course = reach(135.0, east.x, reach_y[0], between(edit rng, -55.0, 55.0))
    + turn(east, 1.0)
    + reach(east.x, west.x, reach_y[1], between(edit rng, -58.0, 0.0))
    + turn(west, -1.0)
    + reach(west.x, sites[6].x + gate_offset + 25.0, reach_y[2], 0.0)

  var dug = Canal(course.map(point => land.lay(point)))
  for (center, side) in [(east, 1.0), (west, -1.0)] {
    apex = center + heading(between(edit rng, -0.35, 0.35)) * (turn_radius * side)
    dug.dig_pool(land.lay(apex), between(edit rng, 62.0, 80.0))
  }

  dug
}

// A straight stretch, which swerves by `meander` in the gap between its farms.
fn reach(from_x: F64, to_x: F64, y: F64, meander: F64) -> List<Vector> {
  List.filled_by(200, step => {
    x = from_x + (to_x - from_x) * F64(step) / 200.0
    xy(x, y + meander * hump((x - 665.0) / 125.0))
  })
}

// Half a circle from the top to the bottom, on the right if `side` is 1, or the left if it's -1.
fn turn(center: Vector, side: F64) -> List<Vector> {
  List.filled_by(80, step => center + heading(pi * (side * F64(step) / 80.0 - 0.5)) * turn_radius)
}
