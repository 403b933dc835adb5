// Reads the accounts, the planks and the paddle off a picture, from its pixels alone.
import test_tabs { BrowserTab, TestColor, wait }

import ../picture/crayon { drop_blue, ink, leaf_green, wood }
import ../picture/dams { pine }
import ../picture/fields { Patch, flood_blues }
import ../rules/strokes { Slot }
import ../rules/vector { Vector, heading, xy }
import ./colors { color_at, colors_around, is_like, shows }
import ./tabs { pixels_per_unit }

// How many strokes each of a field's seventy cells has.
pub fn coats_seen(tab: BrowserTab, patch: Patch, crop: Str) -> List<Int> {
  List.filled_by(70, cell => {
    coats_at(tab, patch.center_of(Slot { coat: 0, row: cell / 10, column: cell % 10 }), crop)
  })
}

// No two coats have both the same color and the same slant, so the top one says how many there are.
fn coats_at(tab: BrowserTab, center: Vector, crop: Str) -> Int {
  on_top = colors_around(tab, center)
  for coat in reverse 0..10 {
    color = if coat == 0 { crop } else { flood_blues[(coat - 1) % 3] }
    if not on_top.any(seen => is_like(seen, color)) { continue }
    half = heading(F64(coat) * 1.36 - 0.72) * 6.0
    if shows(tab, center + half, color) and shows(tab, center - half, color) { return coat + 1 }
  }

  0
}

// The sun's flecks wind outward like a sunflower's seeds. This counts up to the first that's
// missing.
pub fn flecks_seen(tab: BrowserTab, sun: Vector, scale: F64) -> Int {
  var count = 0
  loop {
    distance = (34.0 * 34.0 + F64(count) * 18.0).sqrt() + 1.5
    if not shows(tab, sun + heading(F64(count) * 2.399963) * (distance * scale), drop_blue) {
      return count
    }

    count += 1
  }
}

// A stalk's count of leaves: the number that's lettered on it, or else the leaves that stand apart.
pub fn stalk_seen(tab: BrowserTab, foot: Vector, scale: F64) -> Int {
  lettered = read_line(tab, "##", foot - xy(0.0, 64.0 * scale), 16.0 * scale, ink)
  lettered.to_int() else [-18.0, 18.0].sum(x => leaves_up(tab, foot + xy(x * scale, 0.0), scale))
}

// Goes up beside a stalk, where only its leaves reach. A leaf is a patch of green that's thicker
// than a blade of grass, and ends at a gap that's wider than a fleck of the paper.
fn leaves_up(tab: BrowserTab, from: Vector, scale: F64) -> Int {
  var leaves = 0, green = 0, gap = 0
  for height in 12..145 {
    at = from - xy(0.0, F64(height) * scale)
    if [-1.0, 1.0].any(x => is_leaf_green(color_at(tab, at + xy(x * scale, 0.0)))) {
      (green, gap) = (green + 1, 0)
      if green == 5 { leaves += 1 }
    } else {
      gap += 1
      if gap == 3 { green = 0 }
    }
  }

  leaves
}

fn is_leaf_green(color: TestColor) -> Bool {
  is_like(color, "#63bb4a") or is_like(color, leaf_green)
}

// The number on a plank's tag, or none if there's no tag there. Its edges say how long that is. An
// edge may fill just one pixel's width, which a fleck of grain can cover, so each is tried twice.
pub fn tag_seen(tab: BrowserTab, middle: Vector) -> Int? {
  length = try [3, 2, 1].first_where(count => {
    [-1.0, 1.0].all(side => {
      [0.0, 6.0].any(y => shows(tab, middle + xy(side * (4.0 + 7.5 * F64(count)), y), wood))
    })
  })

  marks = List.filled_by(length, index => {
    center = middle + xy((F64(index) + 0.5 - F64(length) / 2.0) * 9.0 * 1.7, 0.0)
    read_mark(ink_around(tab, center, 1.7, ink, is_fine: true), digits)
  })

  marks.join("").to_int() else panic("a tag can't be read")
}

pub fn tags_at(tab: BrowserTab, middles: [Vector]) -> List<Int?> {
  wait(250ms)
  middles.map(middle => tag_seen(tab, middle))
}

// A phone's tags are too small to read, so this looks for the wood on either side of one.
pub fn has_plank_at(tab: BrowserTab, middle: Vector) -> Bool {
  scale = pixels_per_unit(tab)
  [-24.0, 24.0].all(y => {
    [-3.0, 0.0, 3.0].any(x => shows(tab, (middle + Vector { x, y }) * scale, pine))
  })
}

// The blade has a red stripe across its middle.
pub fn has_paddle_at(tab: BrowserTab, point: Vector) -> Bool { shows(tab, point, "#c2281f") }

// Water is pale, so this much blue is a drop's body.
pub fn is_drop_blue(tab: BrowserTab, point: Vector) -> Bool {
  colors_around(tab, point).any(color => color.r < 150 and color.b > color.r + 60)
}

// How many of these points have a drop standing on them. In a crowd, one may stand in for another.
pub fn drops_seen_at(tab: BrowserTab, points: [Vector]) -> Int {
  points.count(point => [xy(0.0, 0.0), xy(0.0, -7.0)].any(part => is_drop_blue(tab, point + part)))
}

// How anyone would write the digits and letters. They owe nothing to the picture's own, which they
// check.
const digit_shapes: List<Text> = [
  ".###.  ..#..  .###.  ####.  ...#.  #####  ..##.  #####  .###.  .###.",
  "#...#  .##..  #...#  ....#  ..##.  #....  .#...  ....#  #...#  #...#",
  "#...#  ..#..  ....#  ...#.  .#.#.  ####.  #....  ...#.  #...#  #...#",
  "#...#  ..#..  ...#.  ..##.  #..#.  #...#  ####.  ...#.  .###.  .####",
  "#...#  ..#..  ..#..  ....#  #####  ....#  #...#  ..#..  #...#  ....#",
  "#...#  ..#..  .#...  ....#  ...#.  ....#  #...#  ..#..  #...#  ...#.",
  ".###.  ..#..  #####  ####.  ...#.  ####.  .###.  .#...  .###.  .##..",
]

const letter_shapes: List<Text> = [
  "..#..  ####.  ..###  ###..  #####  #####  ..###  #...#  .###.",
  "..#..  #...#  .#...  #..#.  #....  #....  .#...  #...#  ..#..",
  ".#.#.  #...#  #....  #...#  #....  #....  #....  #...#  ..#..",
  ".#.#.  ####.  #....  #...#  ####.  ####.  #....  #####  ..#..",
  "#####  #...#  #....  #...#  #....  #....  #.###  #...#  ..#..",
  "#...#  #...#  .#...  #..#.  #....  #....  .#..#  #...#  ..#..",
  "#...#  ####.  ..###  ###..  #####  #....  ..###  #...#  .###.",

  "...#.  #...#  #....  #...#  #...#  .###.  ####.  .###.  ####.",
  "...#.  #..#.  #....  ##.##  ##..#  #...#  #...#  #...#  #...#",
  "...#.  #.#..  #....  ##.##  ##..#  #...#  #...#  #...#  #...#",
  "...#.  ##...  #....  #.#.#  #.#.#  #...#  ####.  #...#  ####.",
  "...#.  #.#..  #....  #.#.#  #..##  #...#  #....  #.#.#  #.#..",
  "#..#.  #..#.  #....  #...#  #..##  #...#  #....  #..#.  #..#.",
  ".##..  #...#  #####  #...#  #...#  .###.  #....  .##.#  #...#",

  ".####  #####  #...#  #...#  #...#  #...#  #...#  #####  .#...",
  "#....  ..#..  #...#  #...#  #...#  .#.#.  .#.#.  ...#.  .#...",
  "#....  ..#..  #...#  .#.#.  #.#.#  .#.#.  .#.#.  ...#.  .#...",
  ".###.  ..#..  #...#  .#.#.  #.#.#  ..#..  ..#..  ..#..  .#...",
  "....#  ..#..  #...#  .#.#.  ##.##  .#.#.  ..#..  .#...  .#...",
  "....#  ..#..  #...#  ..#..  ##.##  .#.#.  ..#..  .#...  .....",
  "####.  ..#..  .###.  ..#..  .#.#.  #...#  ..#..  #####  .#...",
]

// Each mark, and the points that it passes through.
const digits = shapes_in(digit_shapes, "0123456789")
const letters = shapes_in(letter_shapes, "ABCDEFGHIJKLMNOPQRSTUVWXYZ!")

// Gives `wording` with each # replaced by the digit that's lettered in its place, and each * by the
// letter, or by ? if that place has none. The rest only says where to look, and isn't read.
pub fn read_line(tab: BrowserTab, wording: Str, center: Vector, size: F64, color: Str) -> Text {
  unit = size / 10.0
  var line = ""
  for index, letter in wording.bytes {
    middle = center + xy((F64(index) + 0.5 - F64(wording.size) / 2.0) * 9.0 * unit, 0.0)
    line.add(match letter {
      '#' => read_mark(ink_around(tab, middle, unit, color), digits)
      '*' => read_mark(ink_around(tab, middle, unit, color), letters)
      else => "{Char(letter)}"
    })
  }

  line
}

// Reads a line of so many capitals. A place that has none reads as a space.
pub fn read_words(tab: BrowserTab, length: Size, center: Vector, size: F64, color: Str) -> Text {
  read_line(tab, "*".repeat(length), center, size, color).replace("?", " ")
}

// A letter is 6 units wide and 10 high. These points are measured from its middle.
fn ink_around(
  tab: BrowserTab,
  middle: Vector,
  unit: F64,
  color: Str,
  is_fine: Bool = false,
) -> List<Vector> {
  // The smallest letters' strokes are so thin that they could fall between whole units.
  fine = if is_fine or unit < 1.5 { 2 } else { 1 }
  (across, down) = (8 * fine + 1, 12 * fine + 1)
  grid = List.filled_by(
    across * down,
    cell => xy(F64(cell % across), F64(cell / across)) / F64(fine) - xy(4.0, 6.0),
  )
  grid.filter(point => is_like(color_at(tab, middle + point * unit), color))
}

fn read_mark(inked: [Vector], shapes: Map<u8, List<Vector>>) -> Text {
  var best = "?", least = 3.0
  for mark, upright in shapes {
    // A child's letters lean, and sit a little off their line.
    for pose in 0..27 {
      nudge = xy(F64(pose % 3 - 1), F64(pose / 3 % 3 - 1)) * 0.5
      lean = F64(pose / 9 - 1) * 0.07
      shape = upright.map(point => point + nudge + xy(-point.y, point.x) * lean)
      misfit = strays(inked, shape) + strays(shape, inked)
      if misfit < least { (best, least) = ("{Char(mark)}", misfit) }
    }
  }

  best
}

fn shapes_in(sheet: [Text], marks: Str) -> Map<u8, List<Vector>> {
  across = (sheet[0].size + 2) / 7
  var shapes = Map<u8, List<Vector>>()
  for index, mark in marks.bytes {
    for row in 0..7 {
      for column in 0..5 {
        if sheet[index / across * 7 + row][index % across * 7 + column] == '#' {
          shapes.get_or_insert(mark, []).push(xy(F64(column - 2) * 1.4, F64(row - 3) * 1.65))
        }
      }
    }
  }

  shapes
}

// The mean square of the distance from each point to the nearest of the others.
fn strays(points: [Vector], others: [Vector]) -> F64 {
  var total = 0.0
  for point in points {
    var nearest = 100.0
    for other in others { nearest = min(nearest, (point - other).dot(point - other)) }
    total += nearest / F64(points.size)
  }

  total
}
