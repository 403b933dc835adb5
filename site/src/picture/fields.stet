// The fields and their beans, which are the accounts in pictures.
import ../rules/habits { leaves_for }
import ../rules/neighbors
import ../rules/strokes { Slot, columns, rows, slot_of }
import ../rules/valley { Valley }
import ../rules/vector { Vector, heading, xy }
import ../rules/water { Farm, fair_share }
import ./crayon { Crayon, jitter, leaf_green, oval, paper, wood }
import ./lettering { write }

pub const flood_blue = "#1450c8"

// In one blue, a deep flood's strokes would be lost among those under them. So its coats take
// turns.
pub const flood_blues: List<Text> = [flood_blue, "#74c4fa", "#0a2470"]

const cell = xy(16.0, 14.0)
const leaf_step = 13.0

// A stalk has no room to keep more leaves apart, so one that has more wears its count on a tag.
const most_leaves_drawn = 14
const tag_center = xy(0.0, -64.0)

// These are measured as `Valley.on_farm` takes them.
pub const field_foot = xy(0.0, -56.0)
pub const beans_foot = xy(106.0, -48.0)

// Where a field's cells are. Each column stands on its own point, so a field can follow a hill.
pub data Patch { feet: List<Vector> }

pub fn Patch.on_farm(valley: Valley, farm: Farm) -> Patch {
  Patch { feet: Patch.level(field_foot).feet.map(foot => valley.on_farm(farm, foot)) }
}

pub fn Patch.level(middle: Vector) -> Patch {
  Patch { feet: List.filled_by(columns, column => middle + xy((F64(column) - 4.5) * cell.x, 0.0)) }
}

pub fn Patch.center_of(self, slot: Slot) -> Vector {
  @feet[slot.column] - xy(0.0, (F64(slot.row) + 0.5) * cell.y)
}

// Dry soil, with a seed for each drop of a fair share.
pub fn Patch.draw_soil(self, crayon: Crayon) {
  margin = (@feet[1] - @feet[0]) * 0.75
  edge = [@feet[0] - margin] + @feet + [@feet[columns - 1] + xy(margin.x, 0.0)]
  var fence = edge.map(foot => foot + xy(0.0, 4.0))
    + edge.reversed().map(foot => foot - xy(0.0, F64(rows) * cell.y + 4.0))
  for i, edit point in fence { point += jitter(i) }
  crayon.shape(fence, "#f3dfb6", outline: wood, width: 2.8)
  for seed in 0..fair_share { crayon.dot(@center_of(slot_of(seed)), 1.7, "#c9a670") }
}

// A stroke for each drop: the crop's color up to a fair share, and then blue for the flood.
pub fn Patch.draw_strokes(self, crayon: Crayon, drops: Size, color: Str) {
  for stroke in 0..drops {
    slot = slot_of(stroke)
    center = @center_of(slot)
    half = heading(F64(slot.coat) * 1.36 - 0.72) * 6.8 + jitter(stroke) * 0.9
    ends = [center - half, center + half]
    crayon.line(ends, color_of(slot.coat, color), if slot.coat == 0 { 8.0 } else { 3.2 })
  }
}

fn color_of(coat: Size, crop: Str) -> Str {
  if coat == 0 { crop } else { flood_blues[(coat - 1) % flood_blues.size] }
}

test "up to a field's 700th drop, no coat has the color of the two under it" {
  for who in neighbors.Neighbor.all {
    coats = List.filled_by(10, coat => "{color_of(coat, who.color)}")
    for top in 2..10 { expect Set.of(coats[top - 2..=top]).size == 3 }
  }
}

// A stalk grows a step for each leaf. Past a fair share the steps shrink, and then they stop, so
// that it stays clear of the canal above it.
pub fn stalk_height(leaves: Int) -> F64 {
  extra = F64(leaves.clamp(rows, most_leaves_drawn) - rows)
  8.0 + leaf_step * F64(min(leaves, rows)) + 34.0 * extra / (extra + 3.0)
}

// A beanpole whose top marks a fair share, with its foot at the origin.
pub fn draw_beans(crayon: Crayon, drops: Size, color: Str, seconds: F64) {
  leaves = leaves_for(drops)
  joints = joints_of(leaves, seconds)
  crayon.line([Vector {}, xy(1.0, -stalk_height(rows))], wood, 3.0)
  crayon.line([Vector {}] + joints, leaf_green, 3.2)
  if drops >= fair_share {
    // The pods shrink as the leaves close up, since green ones would fill the gaps.
    room = (joints[1].y - joints[2].y) / leaf_step
    for joint in 1..=rows {
      crayon.at(joints[joint], () => draw_pod(crayon, -side_of(joint), color), scale: room)
    }
  }

  for leaf in leaves_on(joints) { crayon.shape(leaf, "#63bb4a", outline: leaf_green) }
  if leaves > most_leaves_drawn {
    crayon.shape(oval(tag_center, xy(20.0, 15.0)), paper, outline: wood)
    write(crayon, "{leaves}", tag_center, 16.0)
  }
}

// Where the stalk bends, from the ground up. Each joint but the first has a leaf, and those are
// evenly spaced up to the top.
fn joints_of(leaves: Size, seconds: F64) -> List<Vector> {
  (lowest, top, drawn) = (stalk_height(1), stalk_height(leaves), min(leaves, most_leaves_drawn))
  List.filled_by(drawn + 1, joint => {
    height = if joint <= 1 {
      stalk_height(joint)
    } else {
      lowest + (top - lowest) * F64(joint - 1) / F64(drawn - 1)
    }

    sway = (seconds * 1.6).sin() * height * 0.02
    xy(side_of(joint) * 3.5 + sway, -height)
  })
}

fn side_of(joint: Int) -> F64 {
  if joint % 2 == 0 { 1.0 } else { -1.0 }
}

// The outline of each leaf.
fn leaves_on(joints: [Vector]) -> List<List<Vector>> {
  blade = [Vector {}, xy(2.0, -7.0), xy(9.0, -9.0), xy(18.0, -5.0), xy(12.0, 3.0), xy(5.0, 4.0)]
  List.filled_by(joints.size - 1, index => {
    blade.map(point => joints[index + 1] + xy(point.x * side_of(index + 1), point.y))
  })
}

fn draw_pod(crayon: Crayon, side: F64, color: Str) {
  crayon.line([xy(side * 5.0, -5.0), xy(side * 11.0, -3.0), xy(side * 15.0, 3.0)], color, 4.6)
}
