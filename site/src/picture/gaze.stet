// Where in the picture each farmer is looking.
import ../rules/day { Day, is_in_sight }
import ../rules/vector { Vector, xy }
import ../rules/water { Farm }
import ./crayon { Crayon, ink, oval, paper }
import ./farmer { head_center }
import ./fields { beans_foot, stalk_height }
import ./weather { sun_position }

const dot_gap = 15.0

pub fn feet_of(today: Day, farm: Farm) -> Vector { today.valley.on_farm(farm, xy(-128.0, -47.0)) }
pub fn eyes_of(today: Day, farm: Farm) -> Vector { feet_of(today, farm) + head_center }

fn top_of_beans(today: Day, farm: Farm, leaves: Size) -> Vector {
  today.valley.on_farm(farm, beans_foot) - xy(0.0, stalk_height(leaves))
}

// This is none if what the farmer watches isn't in the picture.
pub fn target_of(today: Day, farm: Farm) -> Vector? {
  // Ines looks at a real drop, and her gate is open exactly when that one is near.
  claim if farm == 6 {
    if result is some(point) {
      any drop in today.water.in_canal {
        identical(drop.position, point)
          and today.gates[6] == is_in_sight(drop, today.valley.plots[6])
      }
    } else {
      today.water.in_canal.is_empty() and not today.gates[6]
    }
  }

  // The rest look at the very beans, gate or paddle that their habit goes by.
  claim match today.valley.habits[farm] {
    :envious(other) | :proud(other) =>
      identical(result, some(top_of_beans(today, other, today.water.in_fields[other] / 10)))
    :dainty => identical(result, some(feet_of(today, farm)))
    :copycat | :contrary => identical(result, some(today.valley.plots[farm - 1].gate))
    :sneaky => identical(result, today.paddle.position)
    :shady => identical(result, some(sun_position(today.tick)))
    :patient => true
  }

  valley = today.valley
  match valley.habits[farm].focus() {
    :beans_of(other) => top_of_beans(today, other, today.scene.leaves(other))
    :own_feet => feet_of(today, farm)
    :upstream_gate => valley.plots.get(farm - 1)?.gate
    :paddle => today.paddle.position
    :sun => sun_position(today.tick)
    :water => today.nearest_drop(farm)?.position
  }
}

// A farmer with nothing to look at glances from side to side in search of it.
pub fn look_of(today: Day, farm: Farm, seconds: F64) -> Vector {
  target =
    target_of(today, farm) else return xy(((seconds * 2.0).sin() * 3.0).clamp(-1.0, 1.0), 0.0)
  (target - eyes_of(today, farm)).with_length(1.0)
}

// A line of dots runs from the eyes to the target. As the farmer reacts, `alarm` rises to 1, and
// the line grows bold.
pub fn draw_sight_line(crayon: Crayon, eyes: Vector, target: Vector, alarm: F64, seconds: F64) {
  var distance = 28.0 + (seconds * 14.0).floor_mod(dot_gap)
  while distance < eyes.distance_to(target) - 16.0 {
    at = eyes + (target - eyes).with_length(distance)
    crayon.dot(at, 2.6 + 2.0 * alarm, paper)
    crayon.dot(at, 1.7 + 1.7 * alarm, ink)
    distance += dot_gap
  }
}

// Rings what has just made a farmer react.
pub fn draw_ring(crayon: Crayon, target: Vector, color: Str, alarm: F64) {
  if alarm > 0.0 {
    crayon.line(oval(target, xy(30.0, 25.0)), color, 4.0 * alarm)
  }
}
