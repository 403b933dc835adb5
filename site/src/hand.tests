import random
import test_tabs { BrowserTab, css, wait }

import ./helpers/colors { color_at }
import ./helpers/ear { Ear, splash }
import ./helpers/pointing { move_finger, point_to, press_at, put_finger }
import ./helpers/reading { has_paddle_at }
import ./helpers/tabs { open_tablet, open_valley, totals, valley_canvas }
import ./rules/valley { Valley }
import ./speaker { Speaker }

with test_tabs

// A drop's white rim is as pale as the water, so one pixel can't tell.
fn is_open_water(tab: BrowserTab, point: Vector) -> Bool {
  [-3.0, 0.0, 3.0].all(x => color_at(tab, point + xy(x, 0.0)).r > 150)
}

test "a click on the picture starts the day, and a paddle in the gate keeps the drops out" {
  set_time_limit(2m)
  (guarded, unguarded) = (open_valley(), open_valley())
  gate = Valley(1).plots[0].gate
  unguarded.click("Let the water go")
  press_at(guarded, gate - xy(0.0, 10.0))
  guarded.pointer_up()
  wait(12s)
  expect has_paddle_at(guarded, gate - xy(0.0, 10.0))
  expect totals(guarded)[1] == 0
  expect totals(unguarded)[1] >= 20
}

test "the arrow keys move the paddle as far as the edge, until they're let go" {
  tab = open_valley()
  tab.press("p")
  tab.key_down("left")
  wait(1s)
  tab.key_up("left")
  wait(1s)
  expect List
    .filled_by(12, step => xy(290.0 + F64(step) * 4.0, 430.0))
    .any(at => has_paddle_at(tab, at))
  tab.key_down("left")
  wait(3s)
  expect has_paddle_at(tab, xy(2.0, 430.0))
}

test "a slap, by mouse, key or finger, clears a hole in the herd" {
  tab = open_tablet()
  pond = Valley(1).canal.stations[0].center
  ring = List.filled_by(24, step => pond + vector.heading(F64(step)) * 62.0)
  tab.click("Let the water go")
  point_to(tab, pond)
  wait(500ms)
  expect ring.count(at => is_open_water(tab, at)) < 14
  match each("mouse", "key", "finger") {
    "mouse" => tab.pointer_down()
    "key" => tab.press("s")
    else => {
      put_finger(tab, pond)
      tab.finger_up()
    }
  }

  wait(500ms)
  expect ring.count(at => is_open_water(tab, at)) > 20
}

fn touch_sky(tab: BrowserTab, time: Duration) {
  put_finger(tab, xy(640.0, 100.0))
  wait(time)
}

// A paddle takes 0.8 seconds of play to rise from a slap.
test "a finger slaps as it's lifted, if it's quick and came down in play" with Speaker = Ear {} {
  set_time_limit(2m)
  tab = open_tablet(address: "/?valley=2")
  tab.tap("Let the water go")
  touch_sky(tab, 100ms)
  expect not Speaker.heard.has(splash)
  tab.finger_up()
  expect Speaker.heard.count(pitch => pitch == splash) == 1
  wait(1s)
  touch_sky(tab, 400ms)
  tab.finger_up()
  tab.tap("Pause")
  touch_sky(tab, 100ms)
  tab.finger_up()
  expect tab.is_visible("Pause") and Speaker.heard.count(pitch => pitch == splash) == 1
}

test "a finger holds the paddle until it's lifted or interrupted" {
  tab = open_tablet()
  put_finger(tab, xy(640.0, 430.0))
  move_finger(tab, xy(660.0, 620.0))
  wait(500ms)
  expect has_paddle_at(tab, xy(660.0, 620.0))
  if each(true, false) { tab.finger_up() } else { tab.cancel_touch() }
  wait(500ms)
  expect not has_paddle_at(tab, xy(660.0, 620.0))
}

test "a second finger's tap leaves the paddle with the first" {
  tab = open_tablet()
  put_finger(tab, xy(660.0, 620.0))
  put_finger(tab, xy(100.0, 700.0), finger: 2)
  tab.finger_up(finger: 2)
  wait(500ms)
  expect has_paddle_at(tab, xy(660.0, 620.0))
}

test "however fingers come and go, the paddle is under the last one down, and nowhere else" {
  set_time_limit(3m)
  tab = open_tablet()
  spots = List.filled_by(6, spot => xy(150.0 + 190.0 * F64(spot), 140.0))
  var rng = random.new(1), down = List<(Int, Vector)>()
  for _ in 0..40 {
    (finger, at) = (rng.between(1, 3), spots[rng.below(spots.size)])
    match down.find_where(it => it.0 == finger) {
      none => {
        put_finger(tab, at, finger: finger)
        down.push((finger, at))
      }
      some(index) if rng.chance(0.5) => {
        move_finger(tab, at, finger: finger)
        down[index].1 = at
      }
      some(index) => {
        tab.finger_up(finger: finger)
        _ = down.remove(index)
      }
    }

    wait(250ms)
    for spot in spots { expect has_paddle_at(tab, spot) == (down.last()?.1 == spot) }
  }
}

// The keys take the picture away from under the mouse, as sunset does.
test "a paddle that was in the water at the harvest isn't there the next day" {
  set_time_limit(2m)
  tab = open_valley()
  tab.click("Let the water go")
  point_to(tab, xy(660.0, 620.0))
  tab.press_in("Harvest now", "enter")
  tab.press_in("Yes", "enter")
  tab.click("Start over")
  tab.click("Let the water go")
  wait(500ms)
  expect not has_paddle_at(tab, xy(660.0, 620.0))
}

test "a paddle that's let go is gone, whatever came between the player and the picture" {
  set_time_limit(3m)
  tab = open_tablet()
  (at, is_finger) = (xy(640.0, 140.0), each(false, true))
  for interruption in ["Pause", "Help", "Start over", "New valley", "Harvest now"] {
    tab.press("p")
    if is_finger { put_finger(tab, at) } else { point_to(tab, at) }

    wait(500ms)
    expect has_paddle_at(tab, at)
    tab.press_in(interruption, "enter")
    if interruption is not "Pause" | "Help" { tab.press_in("Yes", "enter") }
    wait(500ms)
    if is_finger { tab.finger_up() }
    if interruption == "Help" { tab.click("Got it") }
    if not is_finger { tab.hover(css(".advice")) }
    if interruption == "Harvest now" { tab.press_in("Start over", "enter") }
    tab.press("p")
    wait(500ms)
    expect tab.is_visible("Pause") and not has_paddle_at(tab, at)
    tab.press("p")
  }
}

test "a finger that's ignored leaves the paddle where the arrow keys put it" {
  set_time_limit(2m)
  tab = open_tablet()
  tab.press("p")
  tab.key_down("left")
  wait(3s)
  tab.key_up("left")
  for button in ["Help", "Got it", "Go on"] { tab.tap(button) }
  tab.tap(valley_canvas)
  wait(250ms)
  expect has_paddle_at(tab, xy(2.0, 430.0))
}
