// Finds and measures things in a valley. The rules go by stations, so these go by the ground.
import ../rules/canal { Canal }
import ../rules/day { Day }
import ../rules/planks { Plank }
import ../rules/valley { Valley }
import ../rules/vector { Vector }
import ../rules/water { Drop }

// Most page tests play in this valley. The point is midway between Rosa's gate and Otto's.
pub const valley_2 = Valley(2)
pub const above_otto = below_gate(valley_2, 0, 235)

// The middle of a plank that's so many units below a farm's gate, to within a station.
pub fn below_gate(valley: Valley, farm: Int, units: Int) -> Vector {
  Plank { station: valley.plots[farm].station + units / 5 }.middle(valley.canal)
}

// How far down the canal's middle line a point is, in units, at the line's nearest part to it.
pub fn units_down(dug: Canal, point: Vector) -> F64 {
  nearest = dug.nearest_station(point)
  from = dug.stations[nearest].center
  [above, below] = [-1, 1].map(way => {
    max((point - from).dot((dug.stations[nearest + way].center - from).with_length(1.0)), 0.0)
  }) else panic("there are two ways")

  5.0 * F64(nearest) + (if below > above { below } else { -above })
}

// Every spot that the rules allow, by distances that are measured on the ground.
pub fn spots_by_the_rules(day: Day, room_for_gates: F64) -> List<Plank> {
  dug = day.valley.canal
  gates = day.valley.plots.map(plot => units_down(dug, plot.gate))
  List.filled_by(dug.stations.size, station => Plank { station }).filter(plank => {
    down = 5.0 * F64(plank.station) - 2.5
    gates[0] < down < gates[6]
      and gates.all(gate => (gate - down).abs() >= room_for_gates)
      and day.planks.all(other => (other.station - plank.station).abs() * 5 >= 60)
  })
}

// How far a drop is past a plank's line, in units. Further off, the canal may have turned round.
pub fn units_past(day: Day, plank: Plank, drop: Drop) -> F64 {
  if (drop.station - plank.station).abs() > 10 { return 5.0 * F64(drop.station - plank.station) }
  (left, right) = plank.ends(day.valley.canal)
  along = (right - left).with_length(1.0)
  (drop.position - left).dot(Vector { x: along.y, y: -along.x })
}

pub fn drops_below(day: Day, plank: Plank) -> Set<Int> {
  Set.of(day.water.in_canal.filter(drop => units_past(day, plank, drop) > 0.0).map(drop => drop.id))
}

pub fn is_between_banks(day: Day, drop: Drop) -> Bool {
  station = day.valley.canal.stations[drop.station]
  drop.position.distance_to(station.center) < max(station.left, station.right) + 1.0
}
