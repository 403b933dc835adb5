// The parts of the valley that never move. They're drawn once, on a sheet of their own.
import browser

import ../rules/canal { Canal, Pool, pond_radius }
import ../rules/valley { Land, Valley, height, width }
import ../rules/vector { Vector, heading, xy }
import ./crayon { Crayon, jitter, leaf_green, oval, paper, wobble, wood }

const horizon_y = 112.0
pub const shallow_blue = "#d7eefb"
const petal_colors: List<Text> = ["#e8554e", "#f2b01e", "#ffffff", "#c86fc9"]

pub fn draw_scenery(crayon: Crayon, valley: Valley) {
  crayon.pen.fill_style = paper
  crayon.pen.fill_rect(0, 0, width, height)
  shade_in(crayon, 150.0, "rgb(110 190 245 / 0.3)")
  draw_meadow(crayon, valley.land, valley.seed)
  draw_canal(crayon, valley.canal)
  for pool in valley.canal.pools { draw_shade_trees(crayon, valley, pool) }
  crayon.at(valley.land.lay(xy(1215.0, 838.0)), () => draw_cottage(crayon), scale: 0.9)
}

// Covers the sheet down to `bottom` with overlapping patches of zigzag.
pub fn shade_in(crayon: Crayon, bottom: F64, color: Str) {
  for patch in 0..(bottom / 50.0 + 1.0).to_int_clamped() * 15 {
    center = xy(F64(patch % 15) * 92.0, F64(patch / 15) * 50.0) + jitter(patch) * 16.0
    crayon.scribble(center, xy(80.0, 48.0), color, 4.0, patch * 50)
  }
}

// Colors in the grass below a horizon that crosses the sheet. `greenness` is from 0 to 1.
pub fn draw_ground(crayon: Crayon, horizon: [Vector], greenness: F64) {
  corners = [horizon[horizon.size - 1], horizon[0]].map(end => xy(end.x, height))
  crayon.at(Vector {}, () => {
    crayon.fill(horizon + corners, "#f1f3cf")
    crayon.pen.clip()
    shade_in(crayon, height, "rgb(140 195 80 / {greenness})")
  })

  crayon.line(horizon, "#6aa84a", 3.5)
}

fn draw_meadow(crayon: Crayon, land: Land, seed: Int) {
  horizon = List.filled_by(65, step => land.lay(xy(F64(step) * 20.0, horizon_y + wobble(step))))
  draw_ground(crayon, horizon, 0.21)
  for tuft in 0..150 {
    spot = jitter(seed + tuft * 7)
    root = xy(width / 2.0 * (1.0 + spot.x), 500.0 + 350.0 * spot.y)
    crayon.at(root, () => draw_tuft(crayon, tuft))
  }
}

fn draw_tuft(crayon: Crayon, number: Size) {
  crayon.line(
    [xy(-5.0, -6.0), xy(-1.0, 0.0), xy(0.0, -9.0), xy(1.0, 0.0), xy(6.0, -6.0)],
    "#7db454",
    1.7,
  )
  if number % 3 != 0 { return }
  for petal in 0..5 {
    crayon.dot(xy(0.0, -11.0) + heading(F64(petal) * 1.257) * 3.0, 2.1, petal_colors[number % 4])
  }

  crayon.dot(xy(0.0, -11.0), 1.6, "#b9770e")
}

fn draw_canal(crayon: Crayon, dug: Canal) {
  banks = outline(dug)
  crayon.line(banks, "rgb(200 160 100 / 0.6)", 15.0)
  crayon.at(Vector {}, () => {
    crayon.fill(banks, shallow_blue)
    crayon.pen.clip()
    for i in 0..dug.stations.size - 8 by 2 {
      ripple =
        dug.stations[i..i + 8].map(station => station.beside(wobble(i) * dug.stations[i].left))
      crayon.line(ripple, "rgb(120 190 240 / 0.35)", 4.0)
    }

    for pool in dug.pools { draw_shade(crayon, dug, pool) }
  })

  crayon.line(banks, wood, 3.2)
}

// Down one bank, round the far end, up the other, and round the pond. It's drawn a little wide,
// since a drop's middle goes right up to the bank.
fn outline(dug: Canal) -> List<Vector> {
  left = dug.stations.map(station => station.beside(-station.left - 5.0))
  right = dug.stations.map(station => station.beside(station.right + 5.0))
  var points = left
    + round_end(dug.stations[dug.stations.size - 1], canal.half_width + 5.0)
    + right.reversed()
    + round_end(dug.stations[0], -pond_radius - 5.0)
  for i, edit point in points { point += jitter(i) * 0.7 }
  points
}

fn round_end(station: canal.Station, radius: F64) -> List<Vector> {
  List.filled_by(31, step => {
    way = heading((F64(step) * 6.0).to_radians())
    station.beside(-way.x * radius) + station.downstream * (way.y * radius)
  })
}

// This is 1 for a pool on the right bank, and -1 for one on the left.
fn side_of(dug: Canal, pool: Pool) -> F64 {
  pool.outward.dot(dug.stations[pool.station].rightward()).sign()
}

// The shade covers just the water that's out of the current.
fn draw_shade(crayon: Crayon, dug: Canal, pool: Pool) {
  side = side_of(dug, pool)
  hatching = dug.stations[pool.station - 22..=pool.station + 22].flat_map(station => {
    [station.beside(side * (canal.half_width + 6.0)), station.beside(side * 125.0)]
  })

  crayon.line(hatching, "rgb(40 140 140 / 0.34)", 5.0)
}

fn stands_on_a_farm(valley: Valley, point: Vector) -> Bool {
  valley.plots.any(plot => valley.land.lay(plot.site - xy(0.0, 150.0)).distance_to(point) < 75.0)
}

fn draw_shade_trees(crayon: Crayon, valley: Valley, pool: Pool) {
  dug = valley.canal
  side = side_of(dug, pool)
  for offset in [-19, -13, 13, 19] {
    station = dug.stations[pool.station + offset]
    crown = station.beside(side * (max(station.left, station.right) + 44.0)) - xy(0.0, 12.0)
    if stands_on_a_farm(valley, crown) { continue }
    crayon.at(crown, () => draw_tree(crayon, offset), scale: 0.9 + 0.12 * wobble(offset))
  }
}

fn draw_tree(crayon: Crayon, seed: Int) {
  crayon.line([xy(0.0, 10.0), xy(2.0, 30.0), xy(0.0, 44.0)], "#7d4e24", 9.0)
  crayon.fill(oval(Vector {}, xy(30.0, 25.0), seed: seed), "#79b85a")
  crayon.scribble(Vector {}, xy(32.0, 27.0), leaf_green, 3.5, seed)
  for apple in 0..4 {
    crayon.dot(heading(F64(seed + apple * 2)) * (8.0 + F64(apple) * 4.0), 3.4, "#e8554e")
  }
}

fn draw_cottage(crayon: Crayon) {
  crayon.shape([xy(-32.0, 0.0), xy(-31.0, -40.0), xy(32.0, -41.0), xy(31.0, 1.0)], "#f7dfa8")
  crayon.shape([xy(-40.0, -38.0), xy(1.0, -72.0), xy(40.0, -39.0)], "#d9534a")
  crayon.shape([xy(-20.0, 0.0), xy(-20.0, -27.0), xy(-4.0, -28.0), xy(-4.0, 0.0)], "#159a8c")
  crayon.shape(oval(xy(15.0, -21.0), xy(8.0, 8.0)), shallow_blue)
}
