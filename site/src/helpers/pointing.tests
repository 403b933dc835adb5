// Works the mouse and the fingers on the picture. Points are in the picture's units.
import test_tabs { BrowserTab, css }

import ../rules/vector { Vector, xy }
import ./tabs { pixels_per_unit, valley_canvas }

pub fn point_to(tab: BrowserTab, point: Vector) {
  at = point * pixels_per_unit(tab)
  tab.point_at(valley_canvas, at.x, at.y)
}

pub fn press_at(tab: BrowserTab, point: Vector) {
  point_to(tab, point)
  tab.pointer_down()
}

// The mouse then leaves the picture, so that the paddle is out of it.
pub fn right_click_at(tab: BrowserTab, point: Vector) {
  point_to(tab, point)
  tab.right_click(valley_canvas)
  tab.hover(css(".advice"))
}

// The mouse then leaves the picture, as it does after a right click.
pub fn drag_between(tab: BrowserTab, from: Vector, to: Vector) {
  press_at(tab, from)
  point_to(tab, to)
  tab.pointer_up()
  tab.hover(css(".advice"))
}

pub fn put_finger(tab: BrowserTab, point: Vector, finger: Int = 1) {
  at = point * pixels_per_unit(tab)
  tab.finger_down(valley_canvas, at.x, at.y, finger: finger)
}

pub fn move_finger(tab: BrowserTab, point: Vector, finger: Int = 1) {
  at = point * pixels_per_unit(tab)
  tab.finger_move(valley_canvas, at.x, at.y, finger: finger)
}

// The finger slips by a pixel, as real ones do.
pub fn tap_at(tab: BrowserTab, point: Vector) {
  put_finger(tab, point)
  move_finger(tab, point + xy(1.0 / pixels_per_unit(tab), 0.0))
  tab.finger_up()
}

// The mouse, or a finger.
pub data Holder { tab: BrowserTab, is_finger: Bool }

pub fn Holder.press(self, at: Vector) {
  if @is_finger { put_finger(@tab, at) } else { press_at(@tab, at) }
}

pub fn Holder.move(self, to: Vector) {
  if @is_finger { move_finger(@tab, to) } else { point_to(@tab, to) }
}

pub fn Holder.let_go(self) {
  if @is_finger { @tab.finger_up() } else { @tab.pointer_up() }
}
