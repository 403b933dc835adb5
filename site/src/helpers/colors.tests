// Reads the picture's colors. A point is in the page's pixels, which are the picture's units in the
// window that `open_valley` and `open_tablet` give.
import test_tabs { BrowserTab, TestColor, css }

import ../picture/fields { Patch }
import ../rules/strokes { Slot }
import ../rules/vector { Vector, xy }

pub fn color_at(tab: BrowserTab, point: Vector) -> TestColor {
  tab.color_at(css(".stage canvas"), point.x, point.y)
}

pub fn is_like(seen: TestColor, hex: Str) -> Bool {
  wanted = [1, 3, 5].map(at => Int(hex[at..at + 2].parse_digits(16) else panic("it's a color")))
  (seen.r - wanted[0]).abs() + (seen.g - wanted[1]).abs() + (seen.b - wanted[2]).abs() < 75
}

// A fleck of the paper's grain may cover any one pixel, so these try a few.
const nudges = [xy(0.0, 0.0), xy(1.0, 1.0), xy(-1.0, -1.0), xy(1.0, 0.0), xy(-1.0, 0.0)]

pub fn colors_around(tab: BrowserTab, point: Vector) -> List<TestColor> {
  nudges.map(nudge => color_at(tab, point + nudge))
}

pub fn shows(tab: BrowserTab, point: Vector, hex: Str) -> Bool {
  nudges.any(nudge => is_like(color_at(tab, point + nudge), hex))
}

// How many of a field's seventy cells have a stroke of this color on top.
pub fn strokes_seen(tab: BrowserTab, patch: Patch, hex: Str) -> Int {
  cells = List.filled_by(70, cell => Slot { coat: 0, row: cell / 10, column: cell % 10 })
  cells.count(cell => shows(tab, patch.center_of(cell), hex))
}
