import test_tabs { BoundingBox, BrowserTab, css, wait }

import ./helpers/colors { color_at, shows, strokes_seen }
import ./helpers/days { leave_alone_until }
import ./helpers/measuring { above_otto }
import ./helpers/pointing { right_click_at }
import ./helpers/reading { tags_at }
import ./helpers/tabs {
  click_and_agree, in_hand, open_tablet, open_valley, plank_button, time_left, totals,
  valley_canvas,
}
import ./picture/fields { Patch, flood_blue }
import ./picture/weather { sun_position, sun_yellow }
import ./rules/day { Day }
import ./rules/neighbors { neighbor_at }
import ./rules/valley { Valley }
import ./rules/vector { xy }

with test_tabs

// How many of the canal's stations in this range have a drop drawn at their center.
fn drops_seen(tab: BrowserTab, from: Size, to: Size) -> Int {
  Valley(1).canal.stations[from..to].count(station => {
    color = color_at(tab, station.center)
    color.r < 120 and color.b > color.r + 60
  })
}

test "the drops wait in the pond until they're let go" {
  tab = open_valley()
  wait(6s)
  expect tab.bounding_box(css(".stage canvas")).width == 1280.0
  expect totals(tab) == [700, 0, 0, 700]
  expect drops_seen(tab, 0, 18) > 3 and drops_seen(tab, 35, 55) == 0
  tab.click("Let the water go")
  wait(6s)
  expect drops_seen(tab, 35, 55) > 3
}

// A player may press Pause at any moment of that second.
test "README.md's first day goes as it says" {
  set_time_limit(3m)
  tab = open_valley(address: "/?valley=2")
  wait(1s)
  right_click_at(tab, above_otto)
  expect tags_at(tab, [above_otto]) == [700]
  tab.click("Let the water go")
  wait(each(8s, 8750ms))
  tab.click("Pause")
  expect_eight_seconds_gone(tab)
  expect tab.texts(css(".gate"))[0] == "shut"
  tab.type("Rosa's habit", "Shuts while their feet are wet")
  tab.click("Check Rosa's habit")
  expect tab.texts(css(".known")) == ["✓ Shuts while their feet are wet"]
  right_click_at(tab, above_otto)
  tab.click("Go on")
  expect in_hand(tab) == 3
  click_and_agree(tab, "Harvest now")
  expect tab.is_visible("Save the picture")
}

test "the strokes in the fields and the figures both match the day" {
  set_time_limit(2m)
  tab = open_valley()
  tab.click("Let the water go")
  wait(44s)
  tab.click("Pause")
  wait(2s)
  shown = totals(tab)

  var same = Day(Valley(1))
  leave_alone_until(edit same, it => it.water.in_canal.size <= shown[0])
  expect shown[1..] == [same.water.in_fields.sum(), same.water.lost_to_sun, 700]
  expect 70 < same.water.in_fields[1] < 140

  for farm in 0..4 {
    patch = Patch.on_farm(same.valley, farm)
    flooded = strokes_seen(tab, patch, flood_blue)
    expect flooded == max(0, same.water.in_fields[farm] - 70)
    expect strokes_seen(tab, patch, neighbor_at(farm).color) + 2 * flooded
      == same.water.in_fields[farm]
  }
}

test "the time to sunset is rounded up, and waits with the day" {
  set_time_limit(2m)
  tab = open_valley()
  wait(2s)
  expect tab.texts(css(".time")) == ["4:00 to sunset"]
  tab.click("Let the water go")
  wait(750ms)
  expect time_left(tab) == "4:00"
  wait(500ms)
  tab.click("Pause")
  wait(2s)
  expect time_left(tab) == "3:59"
}

fn expect_eight_seconds_gone(tab: BrowserTab) {
  expect time_left(tab) == "3:52" and totals(tab) == [673, 20, 7, 700]
}

test "a day goes the same at any frame rate, but a frame counts for a quarter of a second at most" {
  set_time_limit(3m)
  (rate, time) = each((60, 8s), (4, 8s), (1, 32s))
  tab = open_valley(address: "/?valley=2")
  tab.set_frame_rate(rate)
  wait(1s)
  tab.click("Let the water go")
  wait(time)
  expect_eight_seconds_gone(tab)
}

test "a minute in a hidden tab counts as one frame" {
  set_time_limit(2m)
  tab = open_valley(address: "/?valley=2")
  wait(1s)
  tab.click("Let the water go")
  wait(4s)
  tab.hide()
  wait(1m)
  tab.show()
  wait(4s)
  expect_eight_seconds_gone(tab)
}

test "the advice turns to the bends once most of the herd naps in one" {
  set_time_limit(3m)
  tab = open_valley(address: "/?valley=2")
  wait(1s)
  right_click_at(tab, xy(1110.0, 440.0))
  tab.click("Let the water go")
  wait(40s)
  expect totals(tab)[0] == 516
  expect tab.texts(css(".advice"))[0].starts_with("Watch where each farmer looks.")
  wait(20s)
  expect totals(tab)[0] == 512
  expect tab.texts(css(".advice"))
    == ["Drops nap in the shady bends, safe from the sun. Get behind them and slap."]
}

test "a cloud covers the sun from the seventh second to the thirteenth" {
  tab = open_valley()
  tab.click("Let the water go")
  wait(4s)
  expect shows(tab, sun_position(4 * 30), sun_yellow)
  wait(3s)
  expect shows(tab, sun_position(7 * 30), "#ffffff")
  wait(6s)
  expect shows(tab, sun_position(13 * 30), "#ffffff")
  wait(3s)
  expect shows(tab, sun_position(16 * 30), sun_yellow)
}

fn is_on_screen(box: BoundingBox, wide: Int, high: Int) -> Bool {
  0.0 <= box.x <= F64(wide) - box.width and 0.0 <= box.y <= F64(high) - box.height
}

test "the page fits a phone, upright or sideways, with the whole valley in view during play" {
  set_time_limit(2m)
  tab = open_valley()
  (wide, high) = each((360, 740), (320, 568), (844, 390), (667, 375), (568, 320), (980, 420))
  tab.resize(wide, high)
  expect not tab.overflows_horizontally(css("html"))
  expect is_on_screen(tab.bounding_box(valley_canvas), wide, high)

  tab.click("Let the water go")
  (picture, pause) = (tab.bounding_box(valley_canvas), tab.bounding_box("Pause"))
  expect not tab.overflows_horizontally(css("html"))
  expect is_on_screen(picture, wide, high)
  expect is_on_screen(pause, wide, high) and not pause.overlaps(picture)

  // A thumbnail would fit too.
  expect picture.width > 0.7 * F64(wide) or picture.height > 0.9 * F64(high)
}

test "on a sideways phone, the totals and the advice are in view during play" {
  tab = open_valley()
  tab.resize(844, 390)
  tab.click("Let the water go")
  wait(8s)
  for target in [
    valley_canvas,
    "Pause",
    plank_button,
    css(".accounts"),
    css(".time"),
    css(".advice"),
  ] {
    expect is_on_screen(tab.bounding_box(target), 844, 390)
  }

  expect totals(tab) == [673, 20, 7, 700]
  expect tab.bounding_box(valley_canvas).height > 381.0
}

// Each screen's width and height, and how wide the valley has room to be there.
const screens = [
  (320, 568, 312), (360, 740, 352), (390, 664, 382), (568, 320, 401), (640, 360, 473),
  (667, 375, 500), (740, 360, 523), (844, 340, 494), (844, 390, 568), (932, 430, 628),
  (960, 700, 793), (980, 420, 589),
]

// The first advice is the longest, and by the second stop the figures have grown.
test "on any phone, all that's needed in play is in view at once, and the valley is as large" {
  set_time_limit(4m)
  tab = if each(false, true) { open_tablet() } else { open_valley() }
  tab.click("Let the water go")
  for seconds in [1s, 30s] {
    wait(seconds)
    for (wide, high, valley_width) in screens {
      tab.resize(wide, high)
      boxes = tab.bounding_boxes(css("#valley, .controls button, .accounts span, .time, .advice"))
      expect boxes.size == 13 and boxes.all(box => is_on_screen(box, wide, high))
      expect boxes.all(box => boxes.count(other => other.overlaps(box)) == 1)
      expect tab.bounding_box(valley_canvas).width >= F64(valley_width)
    }
  }
}

test "the page survives someone who presses things at random" {
  set_time_limit(4m)
  open_valley().run_random_steps(30)
}
