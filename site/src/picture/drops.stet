// The drops. Scribbling seven hundred in every frame would be slow, so each pose is scribbled once,
// on a sheet of stamps.
import browser

import ../rules/day { Day }
import ../rules/vector { Vector, heading, xy }
import ../rules/water { Drop }
import ./crayon { Crayon, drop_blue, jitter, new_sheet, wobble }

const navy = "#15397f"
const blues: List<Text> = [drop_blue, "#3d9df2", "#4a74e0", "#27a3dd"]
const variants = 8
const stamp_size = 32.0
const stamp_scale = 3.0

pub table Pose  | stride: F64 {
  left_foot     | -1.0
  passing       | 0.0
  right_foot    | 1.0
  bolting_left  | -1.7
  bolting_right | 1.7
  asleep        | 0.0
}

const walk = [Pose.left_foot, Pose.passing, Pose.right_foot, Pose.passing]

pub type Stamps { pub readonly sheet: HTMLCanvasElement }

pub fn Stamps.new() -> Stamps {
  crayon = new_sheet(stamp_size * F64(variants), stamp_size * F64(Pose.all.size), stamp_scale)
  for variant in 0..variants {
    for pose in Pose.all {
      center = xy(F64(variant) + 0.5, F64(Int(pose)) + 0.5) * stamp_size
      crayon.at(
        center,
        () => scribble_drop(crayon, variant, pose),
        scale: 0.94,
        turn: pose.stride * 0.1,
      )
    }
  }

  Stamps { sheet: crayon.pen.canvas }
}

pub fn Stamps.stamp(self, crayon: Crayon, id: Int, pose: Pose, at: Vector) {
  side = stamp_size * stamp_scale
  from = xy(F64(id % variants), F64(Int(pose))) * side
  to = at - xy(stamp_size, stamp_size + 6.0) / 2.0
  crayon.pen.draw_image(@sheet, from.x, from.y, side, side, to.x, to.y, stamp_size, stamp_size)
}

// The herd is drawn as it was `lag` seconds before the latest tick, so that it moves smoothly on a
// screen that's faster than the ticks.
pub fn Stamps.draw_herd(self, crayon: Crayon, today: Day, lag: F64, seconds: F64) {
  claim every drop in today.water.in_canal { Stamps.stamp(id: drop.id) called }
  claim Stamps.stamp.calls.size == today.water.in_canal.size

  var jumping = List<(Drop, F64)>()
  for index, drop in today.water.in_canal {
    invariant Stamps.stamp.calls.size + jumping.size == index
    invariant every done in today.water.in_canal[..index] {
      Stamps.stamp(id: done.id) called or jumping.any(it => it.0.id == done.id)
    }

    if today.tick == 0 and jump_of(drop, seconds) is some(part) {
      jumping.push((drop, part))
      continue
    }

    beat = (seconds * 8.0 + F64(drop.id) * 0.37).to_int_clamped(0)
    pose: Pose = if drop.velocity.length() > 85.0 {
      if beat % 2 == 0 { :bolting_left } else { :bolting_right }
    } else if today.valley.canal.is_in_pool(drop.station, drop.position) {
      :asleep
    } else {
      walk[beat % 4]
    }

    @stamp(crayon, drop.id, pose, drop.position - drop.velocity * lag)
  }

  // Those that jump go over the rest.
  for (drop, part) in jumping {
    rise = 4.0 * part * (1.0 - part)
    pose: Pose = if part < 0.5 { :bolting_left } else { :bolting_right }
    crayon.at(
      drop.position - xy(0.0, 52.0 * rise),
      () => @stamp(crayon, drop.id, pose, Vector {}),
      scale: 1.0 + 1.5 * rise,
    )
  }
}

// Until they're let go, the drops take turns to jump out of the crowd and see what's going on. This
// gives how far through its jump a drop is, from 0 to 1.
fn jump_of(drop: Drop, seconds: F64) -> F64? {
  part = (seconds * 0.7 + F64(drop.id) * 17.37).floor_mod(36.0)
  if part < 1.0 { part } else { none }
}

fn scribble_drop(crayon: Crayon, variant: Size, pose: Pose) {
  if pose != :asleep {
    for side in [-1.0, 1.0] {
      foot = xy(side * (2.4 + pose.stride.abs() * 0.9), 11.0 + min(side * pose.stride, 0.0) * 1.8)
      leg = [xy(side * 1.8, 4.0), foot, foot + xy(side * 1.7, 0.0)]
      crayon.line(leg, "white", 2.4)
      crayon.line(leg, navy, 1.2)
    }
  }

  belly = List.filled_by(
    9,
    step => heading(F64(step) * 0.5 - 0.43) * 5.2 + jitter(variant * 9 + step) * 0.5,
  )
  body = belly + [xy(wobble(variant) * 1.8, -9.5)]

  // A pale rim tells each drop from the next in a crowd.
  crayon.shape(body, "white", outline: "white", width: 3.2)
  crayon.shape(body, "#7dbdf5", outline: "#1a55b5", width: 1.2)
  crayon.scribble(xy(0.0, -0.3), xy(4.6, 5.6), blues[variant % 4], 1.45, variant * 20)
  for side in [-1.0, 1.0] { draw_eye(crayon, xy(side * 2.1, -1.0), pose) }
}

fn draw_eye(crayon: Crayon, at: Vector, pose: Pose) {
  if pose == :asleep {
    crayon.line([at - xy(1.1, 0.0), at + xy(0.0, 0.8), at + xy(1.1, 0.0)], "white", 1.0)
    return
  }

  crayon.dot(at, if pose.stride.abs() > 1.0 { 2.5 } else { 1.8 }, "white")
  crayon.dot(at + xy(pose.stride * 0.3, 0.2), 1.05, "#0b1f4a")
}
