import ../rules/planks { Plank }
import ../rules/valley { Seed, Valley, gate_offset }
import ./gaze { eyes_of }

// Whether a point is within so many units of the widest tag.
fn is_by_tag(middle: Vector, point: Vector, units: F64) -> Bool {
  corner = tag_outline(3).map(it => xy(it.x.abs(), it.y.abs()))
  (wide, high) = (corner.map(it => it.x).max() else 0.0, corner.map(it => it.y).max() else 0.0)
  (point.x - middle.x).abs() < wide + units and (point.y - middle.y).abs() < high + units
}

test "wherever a plank stands, its tag is clear of every gate and face, and of the next tag" (
  seed: Seed,
) {
  set_time_limit(2m)
  today = Day(Valley(seed))
  valley = today.valley
  for station in valley.plots[0].station + 13..=valley.plots[6].station - 12 {
    if valley.plots.any(plot => -12 < station - plot.station <= 12) { continue }
    middle = Plank { station }.middle(valley.canal)
    next = Plank { station: station + 12 }.middle(valley.canal)
    expect not tag_outline(3).any(corner => is_by_tag(middle, next + corner, 0.0))
    for farm in 0..7 {
      expect not is_by_tag(middle, eyes_of(today, farm), 25.0)

      // A gate is 15 thick, and slides aside to open. Its posts reach further down.
      for x in [-54.0, -39.0, -21.0, 0.0, 15.0] {
        expect not is_by_tag(middle, valley.on_farm(farm, xy(gate_offset + x, -40.0)), 8.5)
      }

      for x in [-21.0, 21.0] {
        expect not is_by_tag(middle, valley.on_farm(farm, xy(gate_offset + x, -31.0)), 5.25)
      }
    }
  }
}
