// How the drops jostle. They're sorted into a grid, so that each meets only those around it.
import ./valley
import ./vector { Vector, heading }
import ./water { Drop }

const elbow_room = 12.0
const columns = 2 + (valley.width / elbow_room).to_int_clamped()
const rows = 2 + (valley.height / elbow_room).to_int_clamped()

// Gives each drop the sum of its neighbors' shoves, each of which is from 0 to 1 long.
pub fn shoves(drops: [Drop]) -> List<Vector> {
  var totals = List.filled(drops.size, Vector {})

  // Each cell is a chain of the drops seen so far, which ends at -1.
  var last_in_cell = List.filled(columns * rows, -1)
  var earlier_in_cell = List.filled(drops.size, -1)

  for index, drop in drops {
    (column, row) = cell_of(drop.position)
    for around in 0..9 {
      var other = last_in_cell[(row + around / 3 - 1) * columns + column + around % 3 - 1]
      while other >= 0 {
        push = shove(drop, drops[other])
        totals[index] += push
        totals[other] -= push
        other = earlier_in_cell[other]
      }
    }

    earlier_in_cell[index] = replace(edit last_in_cell[row * columns + column], index)
  }

  totals
}

fn cell_of(point: Vector) -> (Int, Int) {
  cell = point / elbow_room
  (cell.x.to_int_clamped(1, columns - 2), cell.y.to_int_clamped(1, rows - 2))
}

fn shove(drop: Drop, other: Drop) -> Vector {
  away = drop.position - other.position
  distance = away.length()
  if distance >= elbow_room { return Vector {} }

  // Two drops on the very same spot still have to part somehow.
  if distance == 0.0 { return heading(F64(drop.id)) }
  away * (1.0 / distance - 1.0 / elbow_room)
}

test "the grid finds the same shoves as trying every pair" (spots: List<(u8, u8)>) {
  var drops = List<Drop>()
  for (x, y) in Set.of(spots) {
    drops.push(Drop { id: drops.size, position: Vector { x: F64(x), y: F64(y) } / 5.0 })
  }

  for index, total in shoves(drops) {
    var expected = Vector {}
    for other in drops {
      if other.id != index { expected += shove(drops[index], other) }
    }

    expect total.distance_to(expected) < 0.000001
  }
}
