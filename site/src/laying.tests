// Laying and lifting planks on the page, with a mouse, the keys or a finger.
import test_tabs { BrowserTab, css, wait }

import ./helpers/colors { shows }
import ./helpers/ear { Ear, splash }
import ./helpers/measuring { above_otto, below_gate, valley_2 }
import ./helpers/pointing { move_finger, point_to, press_at, put_finger, right_click_at, tap_at }
import ./helpers/reading { tag_seen, tags_at }
import ./helpers/sitting { Sitting }
import ./helpers/tabs {
  click_and_agree, figures, in_hand, is_paddle_by_idris, open_tablet, open_valley, plank_button,
  time_left, totals, valley_canvas,
}
import ./picture/dams { pine }
import ./rules/planks { Plank }
import ./rules/vector { xy }
import ./speaker { Speaker }

with test_tabs

const pond = valley_2.canal.stations[0].center

fn is_plank_next(tab: BrowserTab) -> Bool { tab.attribute(plank_button, "aria-pressed") == "true" }

test "a plank that's laid at dawn keeps the herd from Otto until it's lifted" {
  set_time_limit(5m)
  var sitting = Sitting.at_dawn(2)
  tab = copy sitting.tab
  sitting.right_click(above_otto)
  expect tags_at(tab, [above_otto]) == [700] and in_hand(tab) == 2 and time_left(tab) == "4:00"
  tab.click("Let the water go")
  sitting.play_seconds(60)
  expect time_left(tab) == "3:00"
  expect tab.texts(css(".gate"))[1] == "open" and figures(tab, ".share b")[1..].sum() == 0
  expect figures(tab, ".share b")[0] > 0 and tag_seen(tab, above_otto) == totals(tab)[0]
  sitting.right_click(above_otto)
  expect in_hand(tab) == 3
  sitting.play_seconds(20)
  expect tag_seen(tab, above_otto) is none and figures(tab, ".share b")[1] > 0
}

test "a plank that's laid in a crowd in a pause, and lifted, leaves the day as it was" {
  set_time_limit(5m)
  var sitting = Sitting(2)
  (tab, spot) = (copy sitting.tab, below_gate(valley_2, 1, 100))
  sitting.play_seconds(30)
  tab.click("Pause")
  expect totals(tab) == [521, 159, 20, 700]
  sitting.right_click(spot)
  wait(1s)
  below = sitting.today.water.in_canal.count(drop => drop.station >= valley_2.plots[1].station + 20)
  expect tab.is_visible("Go on") and below > 20 and tag_seen(tab, spot) == 521 - below
  sitting.right_click(spot)
  tab.click("Go on")
  sitting.play_seconds(70)
  expect figures(tab, ".share b") == [80, 80, 0, 283, 26, 0, 0] and totals(tab)[2] == 40
  expect time_left(tab) == "2:20"
}

test "the page says why a plank isn't laid, and only a new day takes the planks up" {
  set_time_limit(4m)
  tab = open_valley(address: "/?valley=2")
  right_click_at(tab, pond)
  expect tab.has_text(css(".toasts"), "Too far.")
  middles = [(2, 65), (4, 100), (5, 100)].map(((farm, units)) => below_gate(valley_2, farm, units))
  for at in [valley_2.plots[2].gate, middles[2], middles[1]] { right_click_at(tab, at) }
  expect not tab.has_text(css(".toasts"), "All three planks are standing.")
  right_click_at(tab, above_otto)
  expect tab.has_text(css(".toasts"), "All three planks are standing.")
  expect tags_at(tab, middles + [above_otto]) == [700, 0, 0, none]

  tab.click("Let the water go")
  tab.click("Start over")
  tab.click("No")
  expect tags_at(tab, middles) == [700, 0, 0] and in_hand(tab) == 0
  click_and_agree(tab, "Start over")
  expect tags_at(tab, middles) == [none, none, none] and in_hand(tab) == 3
}

test "a plank in a bend is drawn from bank to bank, across the pool" {
  set_time_limit(2m)
  tab = open_valley(address: "/?valley=2")
  pool = valley_2.canal.pools[0]
  (left, right) = Plank { station: pool.station }.ends(valley_2.canal)
  right_click_at(tab, left.toward(right, 0.3))
  wait(250ms)
  side = valley_2.canal.stations[pool.station].downstream * 3.0

  // The tag is at three quarters.
  for part in [0.0, 0.2, 0.4, 0.55, 1.0] {
    expect [side, side * -1.0].any(off => shows(tab, left.toward(right, part) + off, pine))
  }
}

// The sitting checks the page against a day in which nobody slapped.
test "B lays and lifts at the paddle, once however long it's held, and never slaps or starts" {
  set_time_limit(4m)
  var sitting = Sitting.at_dawn(2)
  tab = copy sitting.tab
  tab.press("b")
  expect tab.has_text(css(".toasts"), "B lays a plank at the paddle")
  sitting.hold_paddle(xy(above_otto.x.round(), above_otto.y.round()))
  tab.key_down("b")
  tab.key_repeat("b")
  tab.key_up("b")
  expect tags_at(tab, [above_otto]) == [700] and tab.is_visible("Let the water go")
  tab.press("b")
  expect tags_at(tab, [above_otto]) == [none]

  tab.press("p")
  sitting.play_seconds(12)
  for _ in 0..2 { tab.press("b") }
  for _ in 0..2 { tab.right_click(valley_canvas) }
  sitting.play_seconds(20)

  // The mouse has left, but the paddle is still drawn where it was.
  tab.click("Pause")
  tab.press("b")
  expect tags_at(tab, [above_otto])[0] is not none and tab.is_visible("Go on")
}

test "in a pause, B goes by the paddle if the arrow keys moved it last, until the mouse moves" {
  set_time_limit(2m)
  tab = open_valley(address: "/?valley=2")
  press_at(tab, above_otto)
  tab.pointer_up()
  tab.key_down("down")
  wait(750ms)
  tab.key_up("down")
  for key in ["p", "b"] { tab.press(key) }
  expect tags_at(tab, [above_otto]) == [none] and in_hand(tab) == 2
  point_to(tab, above_otto + xy(0.0, 1.0))
  tab.press("b")
  expect tags_at(tab, [above_otto]) == [700] and in_hand(tab) == 1
}

test "no plank is laid at the harvest" {
  set_time_limit(2m)
  tab = open_valley()
  tab.click("Let the water go")
  click_and_agree(tab, "Harvest now")
  tab.press("b")
  expect tab.count(css(".toast")) == 0 and in_hand(tab) == 3 and tab.is_disabled(plank_button)
}

test "on a phone, Plank claims just the next tap, unless it's pressed again" with Speaker = Ear {} {
  set_time_limit(3m)
  tab = open_tablet(address: "/?valley=2")
  tab.resize(844, 390)
  tab.tap(plank_button)
  expect is_plank_next(tab) and tab.has_text(css(".banner"), "to lay a plank")
  tap_at(tab, above_otto)
  expect in_hand(tab) == 2 and tab.is_visible("Let the water go") and not is_plank_next(tab)
  tap_at(tab, pond)
  expect tab.is_visible("Pause") and not Speaker.heard.has(splash)

  below_yuki = below_gate(valley_2, 4, 150)
  for left in [1, 2] {
    tab.tap(plank_button)
    tap_at(tab, below_yuki)
    expect in_hand(tab) == left and not Speaker.heard.has(splash)
  }

  for _ in 0..2 { tab.tap(plank_button) }
  tap_at(tab, below_yuki)
  expect in_hand(tab) == 2 and Speaker.heard.has(splash)

  tab.tap("Pause")
  tab.tap(plank_button)
  tap_at(tab, above_otto)
  expect in_hand(tab) == 3 and tab.is_visible("Go on")
}

test "a finger that lays a plank never has the paddle, however long it stays" {
  set_time_limit(2m)
  (tab, at) = (open_tablet(address: "/?valley=2"), below_gate(valley_2, 5, 80))
  tab.tap("Let the water go")
  tab.tap(plank_button)
  put_finger(tab, at)
  move_finger(tab, at - xy(20.0, 0.0))
  wait(2s)
  expect in_hand(tab) == 2 and not is_paddle_by_idris(tab)
  tab.finger_up()

  // An ordinary finger does, if it's off the tag, and lifts nothing if it brings up the browser's
  // menu.
  put_finger(tab, at - xy(32.0, 0.0))
  wait(2s)
  tab.fire_event(valley_canvas, "contextmenu")
  expect in_hand(tab) == 2 and is_paddle_by_idris(tab)
}

test "one finger can press Plank and lay it while another keeps the paddle" {
  set_time_limit(2m)
  (tab, by_idris) = (open_tablet(address: "/?valley=2"), below_gate(valley_2, 5, 80))
  put_finger(tab, by_idris)
  tab.finger_down(plank_button, 20.0, 20.0, finger: 2)
  tab.finger_up(finger: 2)
  put_finger(tab, above_otto, finger: 2)
  wait(1s)
  expect in_hand(tab) == 2 and is_paddle_by_idris(tab)
  tab.finger_up(finger: 2)
  tab.finger_up()

  // The keys and the mouse still work the button after a finger has.
  tab.press_in(plank_button, "enter")
  expect is_plank_next(tab)
  tab.click(plank_button)
  expect not is_plank_next(tab)
}

test "just after Help, a click on the canal lays nothing and leaves Plank pressed, but P works" {
  set_time_limit(2m)
  tab = open_valley(address: "/?valley=2")
  for button in [plank_button, "Help", "Got it"] { tab.click(button) }
  for (delay, left) in [(300ms, 3), (1s, 2)] {
    wait(delay)
    press_at(tab, above_otto)
    tab.pointer_up()
    expect in_hand(tab) == left and is_plank_next(tab) == (left == 3)
    expect tab.is_visible("Let the water go")
  }

  for button in ["Help", "Got it"] { tab.click(button) }
  tab.press("p")
  expect tab.is_visible("Pause")
}

test "another valley begins with three in hand, and with the next press unclaimed" {
  set_time_limit(2m)
  tab = open_valley(address: "/?valley=2")
  tab.click(plank_button)
  tab.click(valley_canvas)
  expect in_hand(tab) == 2 and tab.is_visible("Let the water go")
  tab.click(plank_button)
  tab.click("New valley")
  expect in_hand(tab) == 3 and not is_plank_next(tab)
}

test "on a sideways phone, refusals show one at a time, and beside the valley" {
  set_time_limit(3m)
  tab = open_tablet(address: "/?valley=2")
  (wide, high) = each((844, 390), (568, 320))
  tab.resize(wide, high)
  for _ in 0..3 {
    tab.tap(plank_button)
    tap_at(tab, pond)
  }

  wait(1s)
  notice = tab.bounding_box(css(".toasts"))
  expect tab.has_text(css(".toasts"), "Too far.") and notice.height < 100.0
  for target in [valley_canvas, plank_button, css(".accounts"), css(".time")] {
    expect not notice.overlaps(tab.bounding_box(target))
  }
}
