// The buttons, while other fingers are on the picture.
import test_tabs { BrowserTab, css, wait }

import ./helpers/measuring { below_gate, valley_2 }
import ./helpers/pointing { move_finger, put_finger, tap_at }
import ./helpers/reading { has_plank_at }
import ./helpers/tabs { in_hand, is_asking, is_paddle_by_idris, open_tablet, plank_button }
import ./rules/vector { xy }

with test_tabs

const sky = xy(640.0, 100.0)

fn open_phone() -> BrowserTab {
  tab = open_tablet(address: "/?valley=2")
  tab.resize(844, 390)
  tab
}

// This goes by the page, since a test can't aim at a button that's disabled.
fn put_on_button(tab: BrowserTab, button: Str, finger: Int) {
  (box, page) = (tab.bounding_box(button), tab.bounding_box(css("main")))
  at = xy(box.x + box.width / 2.0 - page.x, box.y + box.height / 2.0 - page.y)
  tab.finger_down(css("main"), at.x, at.y, finger: finger)
}

fn tap_with(tab: BrowserTab, button: Str, finger: Int) {
  put_on_button(tab, button, finger)
  tab.finger_up(finger: finger)
}

test "a second finger works Pause and Go on, unless it slides off" {
  set_time_limit(2m)
  tab = open_phone()
  put_finger(tab, sky)
  wait(500ms)
  expect not is_paddle_by_idris(tab)
  tap_with(tab, "Pause", 2)
  move_finger(tab, valley_2.plots[5].gate)
  wait(500ms)
  expect not is_paddle_by_idris(tab) and tab.is_visible("Go on")
  tap_with(tab, "Go on", 2)
  wait(500ms)
  expect is_paddle_by_idris(tab)

  put_on_button(tab, "Pause", 2)
  tab.finger_move("Pause", 20.0, 200.0, finger: 2)
  for finger in [2, 1] { tab.finger_up(finger: finger) }
  expect tab.is_visible("Pause")
  tab.tap("Pause")
  wait(2s)
  expect tab.is_visible("Go on")
}

test "a second finger works the buttons while the first holds a tag" {
  set_time_limit(2m)
  (tab, midway, further) =
    (open_phone(), below_gate(valley_2, 4, 170), below_gate(valley_2, 4, 240))
  tab.tap(plank_button)
  tap_at(tab, midway)
  put_finger(tab, midway)
  tap_with(tab, "Start over", 2)
  expect in_hand(tab) == 2 and not is_asking(tab)
  tap_with(tab, "Sound", 2)
  expect tab.attribute("Sound", "aria-pressed") == "false"
  tap_with(tab, "Let the water go", 2)
  move_finger(tab, further)
  wait(250ms)
  expect tab.is_visible("Pause") and has_plank_at(tab, further)

  tap_with(tab, "Harvest now", 2)
  tab.finger_up()
  wait(1s)
  expect is_asking(tab)
  tab.tap("No")
  expect tab.is_visible("Go on") and in_hand(tab) == 2
}

const buttons: List<Text> = [
  "Go on", "Plank, 3 in hand", "Harvest now", "Start over", "Help", "Sound", "Check Rosa's habit",
  "Erase guesses", "Go", "New valley",
]

// A pause in which all of those work, with a finger on the picture.
fn pause_under_a_finger(tab: BrowserTab) {
  tab.reload()
  for guess in ["What's the habit?", "Copies the gate upstream"] { tab.type("Rosa's habit", guess) }
  tab.type("Valley", "4")
  put_finger(tab, sky)
  tab.press_in("Pause", "enter")

  // The other six farmers each have a Check.
  expect tab.count(css("button")) == buttons.size + 6
}

test "a tap on any button does just what one click does, however many fingers are down" {
  set_time_limit(3m)
  (tab, button) = (open_tablet(address: "/?valley=2"), each(buttons))
  pause_under_a_finger(tab)
  tab.finger_up()
  before = tab.screen()
  tab.click(button)
  clicked = tab.screen()
  expect clicked != before
  for fingers in 1..=3 {
    pause_under_a_finger(tab)
    if fingers == 1 { tab.finger_up() }
    put_on_button(tab, button, 2)
    if fingers == 3 { tab.finger_down(css(".advice"), 20.0, 20.0, finger: 3) }
    tab.finger_up(finger: 2)
    if fingers == 3 { tab.finger_up(finger: 3) }
    if fingers > 1 { tab.finger_up() }
    expect tab.screen() == clicked
  }
}

test "a finger or a mouse that slides off any button does nothing, and nor does a cut-off touch" {
  set_time_limit(3m)
  tab = open_tablet(address: "/?valley=2")
  pause_under_a_finger(tab)
  before = tab.screen()
  for button in buttons {
    for comes_back in [false, true] {
      put_on_button(tab, button, 2)
      tab.finger_move(button, -15.0, 10.0, finger: 2)
      if comes_back { tab.finger_move(button, 10.0, 10.0, finger: 2) }
      tab.finger_up(finger: 2)
      expect tab.screen() == before
    }

    tab.hover(button)
    tab.pointer_down()
    tab.point_at(button, -15.0, 10.0)
    tab.pointer_up()
    expect tab.screen() == before
  }

  put_on_button(tab, "Go on", 2)
  tab.cancel_touch()
  expect tab.screen() == before
}

test "a button does nothing if it's disabled, or behind a question, as a finger lands or lifts" {
  set_time_limit(2m)
  tab = open_tablet(address: "/?valley=2")
  put_on_button(tab, "Start over", 2)
  put_finger(tab, sky)
  tab.finger_up(finger: 2)
  expect tab.is_visible("Pause")

  put_on_button(tab, "Pause", 2)
  tap_with(tab, "Harvest now", 3)
  tab.finger_up(finger: 2)
  tab.press_in("No", "enter")
  expect tab.is_visible("Go on")

  put_on_button(tab, "Harvest now", 2)
  tab.press_in("Start over", "enter")
  tab.press_in("Yes", "enter")
  tab.finger_up(finger: 2)
  expect tab.is_visible("Let the water go")
}

// On an upright phone, a question's own buttons and the pause's banner come up under the finger.
test "a tap does nothing more to whatever it brings up" {
  set_time_limit(3m)
  tab = open_tablet(address: "/?valley=2")
  tab.resize(390, 844)
  for button in ["Help", "Start over", "Harvest now", "Erase guesses", "New valley"] {
    tab.press("p")
    tab.focus(button)
    tap_with(tab, button, 1)
    expect is_asking(tab) and tab.count(css("dialog :focus")) == 1
    tab.press("escape")
    expect tab.is_visible("Go on")
  }
}

test "one press acts once, even on an icon that it replaces, or with two fingers on the button" {
  set_time_limit(2m)
  tab = open_phone()
  tap_with(tab, css(".primary svg"), 1)
  expect tab.is_visible("Pause")
  for finger in [1, 2] { put_on_button(tab, "Pause", finger) }
  for finger in [1, 2] { tab.finger_up(finger: finger) }
  expect tab.is_visible("Go on")
}

test "a mouse's click on a button that a finger is on counts, and so does the finger" {
  set_time_limit(2m)
  tab = open_tablet()
  put_finger(tab, sky)
  put_on_button(tab, "Sound", 2)
  tab.click("Sound")
  expect tab.attribute("Sound", "aria-pressed") == "false"
  tab.finger_up(finger: 2)
  expect tab.attribute("Sound", "aria-pressed") == "true"
}

test "a tap on a button takes the keyboard from a field, where Enter does what Go does" {
  set_time_limit(2m)
  tab = open_tablet()
  tab.type("Valley", "4")
  tab.press("enter")
  expect tab.address() == "/?valley=4"
  tab.tap("Let the water go")
  tab.press("p")
  expect tab.is_visible("Go on")
}

test "a second finger works the harvest's buttons" {
  set_time_limit(2m)
  tab = open_tablet()
  for button in ["Let the water go", "Harvest now", "Yes"] { tab.tap(button) }
  tab.finger_down(css("#harvest"), sky.x, sky.y)
  for button in ["Show habits", "Save the picture"] { tap_with(tab, button, 2) }
  while tab.downloads().is_empty() { wait(10ms) }
  expect tab.count(css(".known")) == 7 and tab.downloads().size == 1
}
