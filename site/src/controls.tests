// The buttons, while other fingers are on the picture.
import test_tabs { BrowserTab, css, wait }

import ./asking { is_asking }
import ./holds { has_plank_at, move_finger, put_finger }
import ./laying { in_hand, tap_at }
import ./looking { open_tablet }
import ./rules/planks { below_gate }
import ./rules/valley { Valley }
import ./rules/vector { xy }

with test_tabs

const place = Valley(2)
const sky = xy(640.0, 100.0)

fn open_phone() -> BrowserTab {
  tab = open_tablet(address: "/?valley=2")
  tab.resize(844, 390)
  tab
}

// This goes by the page, since a test can't aim at a button that's disabled.
fn put_on_button(tab: BrowserTab, button: Str, finger: Int) {
  (box, page) = (tab.bounding_box(button), tab.bounding_box(css("main")))
  at = xy(box.x + box.width / 2.0 - page.x, box.y + box.height / 2.0 - page.y)
  tab.finger_down(css("main"), at.x, at.y, finger: finger)
}

fn tap_with(tab: BrowserTab, button: Str, finger: Int) {
  put_on_button(tab, button, finger)
  tab.finger_up(finger: finger)
}

// Idris shuts his gate while the paddle is near.
fn is_paddle_by_idris(tab: BrowserTab) -> Bool {
  wait(500ms)
  tab.texts(css(".gate"))[5] == "shut"
}

test "a second finger works Pause and Go on, unless it slides off" {
  set_time_limit(2m)
  tab = open_phone()
  put_finger(tab, sky)
  expect not is_paddle_by_idris(tab)
  tap_with(tab, "Pause", 2)
  move_finger(tab, place.plots[5].gate)
  expect not is_paddle_by_idris(tab) and tab.is_visible("Go on")
  tap_with(tab, "Go on", 2)
  expect is_paddle_by_idris(tab)

  put_on_button(tab, "Pause", 2)
  tab.finger_move("Pause", 20.0, 200.0, finger: 2)
  for finger in [2, 1] { tab.finger_up(finger: finger) }
  expect tab.is_visible("Pause")
  tab.tap("Pause")
  wait(2s)
  expect tab.is_visible("Go on")
}

test "a second finger works the buttons while the first holds a tag" {
  set_time_limit(2m)
  (tab, midway, further) = (open_phone(), below_gate(place, 4, 170), below_gate(place, 4, 240))
  tab.tap(css("button.plank"))
  tap_at(tab, midway)
  put_finger(tab, midway)
  tap_with(tab, "Start over", 2)
  expect in_hand(tab) == 2 and not is_asking(tab)
  tap_with(tab, "Sound", 2)
  expect tab.attribute("Sound", "aria-pressed") == "false"
  tap_with(tab, "Let the water go", 2)
  move_finger(tab, further)
  wait(250ms)
  expect tab.is_visible("Pause") and has_plank_at(tab, further)

  tap_with(tab, "Harvest now", 2)
  tab.finger_up()
  wait(1s)
  expect is_asking(tab)
  tab.tap("No")
  expect tab.is_visible("Go on") and in_hand(tab) == 2
}
