// Helpers for page tests, which read the page and its picture back.
import test_tabs { BrowserTab, TestColor, css, open_blank_tab, open_tab }

import ./picture/fields { Patch }
import ./rules/strokes { Slot }
import ./rules/vector { Vector, xy }

// In a window of this size, a pixel of the canvas is a unit of the picture.
pub fn open_valley(address: Str = "/") -> BrowserTab {
  tab = open_tab(address)
  tab.resize(1700, 884)
  tab.set_frame_rate(4)
  tab
}

pub fn open_tablet(address: Str = "/") -> BrowserTab {
  tab = open_blank_tab()
  tab.add_touch_screen()
  tab.visit(address)
  tab.resize(1700, 884)
  tab.set_frame_rate(4)
  tab
}

// Presses a button that asks first, and says yes.
pub fn click_and_agree(tab: BrowserTab, button: Str) {
  tab.click(button)
  tab.click("Yes")
}

// The mouse then leaves the picture, so that the paddle is out of it.
pub fn right_click_at(tab: BrowserTab, point: Vector) {
  tab.point_at(css("#valley"), point.x, point.y)
  tab.right_click(css("#valley"))
  tab.hover(css(".advice"))
}

pub fn point_to(tab: BrowserTab, point: Vector) { tab.point_at(css("#valley"), point.x, point.y) }

pub fn press_at(tab: BrowserTab, point: Vector) {
  point_to(tab, point)
  tab.pointer_down()
}

// The mouse then leaves the picture, as it does after a right click.
pub fn drag_between(tab: BrowserTab, from: Vector, to: Vector) {
  press_at(tab, from)
  point_to(tab, to)
  tab.pointer_up()
  tab.hover(css(".advice"))
}

pub fn color_at(tab: BrowserTab, point: Vector) -> TestColor {
  tab.color_at(css(".stage canvas"), point.x, point.y)
}

pub fn is_like(seen: TestColor, hex: Str) -> Bool {
  wanted = [1, 3, 5].map(at => Int(hex[at..at + 2].parse_digits(16) else panic("it's a color")))
  (seen.r - wanted[0]).abs() + (seen.g - wanted[1]).abs() + (seen.b - wanted[2]).abs() < 75
}

// A fleck of the paper's grain may cover any one pixel, so these try a few.
const nudges = [xy(0.0, 0.0), xy(1.0, 1.0), xy(-1.0, -1.0), xy(1.0, 0.0), xy(-1.0, 0.0)]

pub fn colors_around(tab: BrowserTab, point: Vector) -> List<TestColor> {
  nudges.map(nudge => color_at(tab, point + nudge))
}

pub fn shows(tab: BrowserTab, point: Vector, hex: Str) -> Bool {
  nudges.any(nudge => is_like(color_at(tab, point + nudge), hex))
}

// How many of a field's seventy cells have a stroke of this color on top.
pub fn strokes_seen(tab: BrowserTab, patch: Patch, hex: Str) -> Int {
  cells = List.filled_by(70, cell => Slot { coat: 0, row: cell / 10, column: cell % 10 })
  cells.count(cell => shows(tab, patch.center_of(cell), hex))
}

pub fn figures(tab: BrowserTab, selector: Str) -> List<Int> {
  tab.texts(css(selector)).map(text => text.to_int() else panic("it's a figure"))
}

pub fn time_left(tab: BrowserTab) -> Text { tab.texts(css(".time b"))[0] }
