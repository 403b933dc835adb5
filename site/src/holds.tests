// Sliding planks on the page, with a mouse or fingers.
import test_tabs { BrowserTab, css, wait }

import ./helpers/colors { shows }
import ./helpers/ear { Ear, splash }
import ./helpers/measuring { above_otto, below_gate, valley_2 }
import ./helpers/pointing {
  Holder, drag_between, move_finger, point_to, press_at, put_finger, right_click_at, tap_at,
}
import ./helpers/reading { has_paddle_at, has_plank_at, tag_seen, tags_at }
import ./helpers/sitting { Sitting }
import ./helpers/tabs {
  figures, in_hand, is_paddle_by_idris, open_tablet, open_valley, plank_button, time_left, totals,
  valley_canvas,
}
import ./picture/dams { pine }
import ./rules/planks { Plank }
import ./rules/vector { Vector }
import ./speaker { Speaker }

with test_tabs

fn is_dawn(tab: BrowserTab) -> Bool {
  tab.is_visible("Let the water go") and time_left(tab) == "4:00"
}

// Valley 2 at dawn, with a plank at each of these points.
fn open_with_planks(middles: [Vector]) -> BrowserTab {
  tab = open_tablet(address: "/?valley=2")
  for middle in middles { right_click_at(tab, middle) }
  tab
}

// The sitting checks the page against its own day, whose plank is slid by the rules. Their tests
// show that it then goes as if the plank had been laid there.
test "at dawn, a tag is dragged round into a bend, and its plank stands across the pool" {
  set_time_limit(5m)
  var sitting = Sitting.at_dawn(2)
  (tab, start) = (copy sitting.tab, below_gate(valley_2, 1, 100))
  sitting.right_click(start)
  plank = Plank { station: valley_2.canal.pools[0].station }
  expect sitting.drag(sitting.today.planks[0], plank.middle(valley_2.canal)) == plank
  expect tags_at(tab, [start, plank.middle(valley_2.canal)]) == [none, 700]
  (left, right) = plank.ends(valley_2.canal)
  side = plank.downstream(valley_2.canal) * 3.0
  for part in [0.0, 0.2, 0.4, 1.0] {
    expect [side, side * -1.0].any(off => shows(tab, left.toward(right, part) + off, pine))
  }

  expect is_dawn(tab) and in_hand(tab) == 2
  tab.click("Let the water go")
  sitting.play_seconds(45)
}

test "in a pause, a plank is dragged as far as Otto's gate allows, and the day stays paused" {
  set_time_limit(6m)
  var sitting = Sitting.at_dawn(2)
  tab = copy sitting.tab
  sitting.right_click(above_otto)
  tab.click("Let the water go")
  sitting.play_seconds(60)
  tab.click("Pause")
  expect tags_at(tab, [above_otto]) == [580]
  _ = sitting.drag(sitting.today.planks[0], below_gate(valley_2, 1, 100))
  by_otto = below_gate(valley_2, 1, -60)
  expect tags_at(tab, [above_otto, by_otto]) == [none, 580] and time_left(tab) == "3:00"
  tab.click("Go on")
  sitting.play_seconds(30)
  expect tag_seen(tab, by_otto) == 561 and totals(tab) == [561, 80, 59, 700]
  expect figures(tab, ".share b")[..2] == [80, 0]
}

test "a dragged plank stops short of the next, which stays put, and short of a gate" {
  set_time_limit(3m)
  (upper, lower) = (below_gate(valley_2, 2, 100), below_gate(valley_2, 2, 300))
  tab = open_with_planks([upper, lower])
  drag_between(tab, lower, valley_2.plots[2].gate)
  expect tags_at(tab, [upper, below_gate(valley_2, 2, 160), lower]) == [700, 0, none]
  drag_between(tab, upper, valley_2.plots[2].gate)
  expect tags_at(tab, [below_gate(valley_2, 2, 65), below_gate(valley_2, 2, 160)]) == [700, 0]
  expect is_dawn(tab) and in_hand(tab) == 1
}

test "a click on a tag moves nothing, starts nothing and slaps nothing" with Speaker = Ear {} {
  set_time_limit(3m)
  tab = open_with_planks([above_otto])
  press_at(tab, below_gate(valley_2, 0, 235 + 20))
  wait(1s)
  tab.pointer_up()
  expect tags_at(tab, [above_otto]) == [700] and is_dawn(tab)
  press_at(tab, below_gate(valley_2, 0, 235 + 35))
  tab.pointer_up()
  expect tab.is_visible("Pause")
  press_at(tab, above_otto)
  tab.pointer_up()
  expect not Speaker.heard.has(splash)
  right_click_at(tab, above_otto)
  expect in_hand(tab) == 3

  // With the tag gone, the same click does slap.
  press_at(tab, above_otto)
  expect Speaker.heard.has(splash)
}

test "a finger that slides a plank isn't the paddle, and another can be" with Speaker = Ear {} {
  set_time_limit(3m)
  tab = open_tablet(address: "/?valley=2")
  tab.resize(844, 390)
  middles = [80, 140, 110].map(units => below_gate(valley_2, 5, units))
  tab.tap(plank_button)
  tap_at(tab, middles[0])
  tab.tap("Let the water go")
  put_finger(tab, middles[0])
  move_finger(tab, middles[1])
  wait(2s)
  expect middles.map(spot => has_plank_at(tab, spot)) == [false, true, false]
  expect not is_paddle_by_idris(tab)
  put_finger(tab, valley_2.plots[5].gate, finger: 2)
  move_finger(tab, middles[2])
  wait(2s)
  expect middles.map(spot => has_plank_at(tab, spot)) == [false, false, true]
  expect is_paddle_by_idris(tab)
  tab.finger_up()
  tab.finger_up(finger: 2)

  // A quick tap on a tag is no slap.
  tap_at(tab, middles[2])
  expect in_hand(tab) == 2 and not Speaker.heard.has(splash)
}

test "B lifts the plank that the mouse holds, and the rest of that drag does nothing" {
  set_time_limit(2m)
  (middle, further) = (below_gate(valley_2, 4, 170), below_gate(valley_2, 4, 240))
  tab = open_with_planks([middle])
  press_at(tab, middle)
  tab.press("b")
  expect in_hand(tab) == 3
  point_to(tab, further)
  tab.pointer_up()
  expect tags_at(tab, [middle, further]) == [none, none] and in_hand(tab) == 3 and is_dawn(tab)
}

// Three spots in Yuki's stretch, far enough apart for their tags to be told from each other.
const spots = [80, 160, 240].map(units => below_gate(valley_2, 4, units))

fn stands_at(tab: BrowserTab) -> List<Bool> {
  wait(250ms)
  spots.map(spot => has_plank_at(tab, spot))
}

test "a plank stays where it has got to when its holder leaves the picture, and comes back" {
  set_time_limit(3m)
  tab = open_with_planks([spots[0]])
  holder = Holder { tab, is_finger: each(false, true) }
  holder.press(spots[0])
  holder.move(spots[1])
  holder.move(Vector { x: spots[1].x, y: 864.0 })
  holder.move(spots[2])
  holder.let_go()
  expect stands_at(tab) == [false, true, false] and is_dawn(tab) and in_hand(tab) == 2
}

test "a question ends a hold, and leaves the plank where it has got to" {
  set_time_limit(4m)
  tab = open_with_planks([spots[0]])
  holder = Holder { tab, is_finger: each(false, true) }
  tab.click("Let the water go")
  holder.press(spots[0])
  holder.move(spots[1])
  tab.press_in("Start over", "enter")
  tab.press_in("No", "enter")
  holder.move(spots[2])
  holder.let_go()
  expect stands_at(tab) == [false, true, false] and tab.is_visible("Go on")
}

// At dawn, New valley asks nothing.
test "a hold doesn't outlast its day" {
  set_time_limit(3m)
  tab = open_with_planks([spots[0]])
  holder = Holder { tab, is_finger: each(false, true) }
  holder.press(spots[0])
  holder.move(spots[1])
  tab.press_in("New valley", "enter")
  wait(500ms)
  tab.back()
  holder.move(spots[2])
  holder.let_go()
  expect stands_at(tab) == [false, false, false] and is_dawn(tab) and in_hand(tab) == 3
}

test "the mouse isn't the paddle while it holds a plank, and is again as it lets go" {
  set_time_limit(3m)
  (middle, gate) = (below_gate(valley_2, 5, 80), valley_2.plots[5].gate)
  tab = open_with_planks([middle])
  tab.click("Let the water go")
  point_to(tab, middle)
  wait(1s)
  expect is_paddle_by_idris(tab)
  tab.pointer_down()
  point_to(tab, gate)
  wait(1s)
  expect not is_paddle_by_idris(tab) and not has_paddle_at(tab, gate)
  tab.pointer_up()
  wait(1s)
  expect is_paddle_by_idris(tab) and has_paddle_at(tab, gate)
}

test "B lifts a held plank and lays it again, and the old hold doesn't slide the new plank" {
  set_time_limit(3m)
  tab = open_with_planks([spots[0]])
  press_at(tab, spots[0])
  point_to(tab, spots[1])
  for _ in 0..2 { tab.press("b") }
  point_to(tab, spots[2])
  expect stands_at(tab) == [false, true, false] and in_hand(tab) == 2
}

test "two fingers slide two planks, and lifting one leaves the other held" {
  set_time_limit(3m)
  tab = open_with_planks([spots[0], spots[1]])
  put_finger(tab, spots[0])
  put_finger(tab, spots[1], finger: 2)

  // The first is stopped by the second, and goes on by itself once that's out of its way.
  move_finger(tab, spots[1])
  expect stands_at(tab) == [false, true, false] and has_plank_at(tab, below_gate(valley_2, 4, 100))
  move_finger(tab, spots[2], finger: 2)
  expect stands_at(tab) == [false, true, true]

  tab.finger_down(plank_button, 20.0, 20.0, finger: 3)
  tab.finger_up(finger: 3)
  put_finger(tab, spots[1], finger: 3)
  move_finger(tab, below_gate(valley_2, 4, 120))
  move_finger(tab, spots[0], finger: 2)
  expect stands_at(tab) == [true, false, false] and in_hand(tab) == 2 and is_dawn(tab)
}

test "a plank that two fingers hold follows the one that moved last, until the touch is cut off" {
  set_time_limit(3m)
  tab = open_with_planks([spots[0]])
  for finger in [1, 2] { put_finger(tab, spots[0], finger: finger) }
  move_finger(tab, spots[2], finger: 2)
  expect stands_at(tab) == [false, false, true]
  move_finger(tab, spots[1])
  tab.finger_up()
  expect stands_at(tab) == [false, true, false]
  tab.cancel_touch()
  expect holds_nothing(tab) and is_dawn(tab)
}

test "a plank that's dragged at the herd stops at it, and follows as the drops back away" {
  set_time_limit(4m)
  var sitting = Sitting.at_dawn(2)
  (tab, start) = (copy sitting.tab, below_gate(valley_2, 0, 380))
  sitting.right_click(start)
  tab.click("Let the water go")
  sitting.play_seconds(10)
  tab.click("Pause")
  (figures_before, gate) = (totals(tab), valley_2.plots[0].gate)
  stopped = sitting.drag(sitting.today.planks[0], gate).middle(valley_2.canal)
  expect stopped.distance_to(start) > 60.0 and stopped.distance_to(gate) > 150.0
  expect tags_at(tab, [stopped]) == [figures_before[0]] and totals(tab) == figures_before

  tab.press("p")
  press_at(tab, stopped)
  point_to(tab, gate)
  wait(15s)
  expect tag_seen(tab, below_gate(valley_2, 0, 65)) == totals(tab)[0]
}

fn cursor(tab: BrowserTab) -> Text { tab.attribute(valley_canvas, "style") else "" }

test "the mouse pointer is a hand just where a press would take hold, and closes as it does" {
  set_time_limit(3m)
  tab = open_valley(address: "/?valley=2")

  // At dawn, in play and in a pause.
  for _ in 0..3 {
    point_to(tab, spots[0])
    expect cursor(tab) == ""
    tab.press("b")
    expect cursor(tab) == "cursor: grab;"
    tab.pointer_down()
    expect cursor(tab) == "cursor: grabbing;"
    tab.pointer_up()
    point_to(tab, below_gate(valley_2, 4, 80 + 20))
    expect cursor(tab) == "cursor: grab;"
    point_to(tab, below_gate(valley_2, 4, 80 + 30))
    expect cursor(tab) == ""
    tab.click(plank_button)
    point_to(tab, spots[0])
    expect cursor(tab) == ""
    tab.pointer_down()
    tab.pointer_up()
    expect in_hand(tab) == 3
    tab.press("p")
  }
}

test "a tag that's let go behind Help isn't still held afterward" {
  set_time_limit(3m)
  tab = open_with_planks([spots[0]])
  holder = Holder { tab, is_finger: each(false, true) }
  holder.press(spots[0])
  holder.move(spots[1])
  tab.press_in("Help", "enter")
  wait(500ms)
  holder.let_go()
  tab.press_in("Got it", "enter")
  point_to(tab, spots[2])
  expect stands_at(tab) == [false, true, false] and holds_nothing(tab)
}

test "unlike a question, Help doesn't end a finger's hold" {
  set_time_limit(2m)
  tab = open_with_planks([spots[0]])
  put_finger(tab, spots[0])
  tab.press_in("Help", "enter")
  tab.press_in("Got it", "enter")
  move_finger(tab, spots[1])
  expect stands_at(tab) == [false, true, false]
}

// With the mouse gone too, only a hold could give B somewhere to go by.
fn holds_nothing(tab: BrowserTab) -> Bool {
  tab.hover(css(".advice"))
  tab.press("b")
  tab.has_text(css(".toasts"), "B lays a plank at the paddle")
}
