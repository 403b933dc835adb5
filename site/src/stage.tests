import test_tabs { BoundingBox, BrowserTab, css, wait }

import ./looking { open_valley }
import ./picture/weather { sun_position }
import ./rules/valley { width }

with test_tabs

// Whether the banner is over the sun, its rays, or the figure to its left.
fn is_sun_covered(tab: BrowserTab, second: Int) -> Bool {
  (picture, sun) = (tab.bounding_box(css("#valley")), sun_position(second * 30))
  unit = picture.width / width
  tab.bounding_box(css(".banner")).overlaps(BoundingBox {
    x: picture.x + (sun.x - 100.0) * unit,
    y: picture.y + (sun.y - 50.0) * unit,
    width: 150.0 * unit,
    height: 100.0 * unit,
  })
}

// In any valley, the highest eyes are more than 150 units down the picture.
fn are_eyes_covered(tab: BrowserTab) -> Bool {
  picture = tab.bounding_box(css("#valley"))
  sky = 150.0 * picture.width / width
  land = BoundingBox { ..picture, y: picture.y + sky, height: picture.height - sky }
  tab.bounding_box(css(".banner")).overlaps(land)
}

test "the sun can be seen in a pause at noon" {
  set_time_limit(4m)
  tab = open_valley()
  tab.click("Let the water go")
  wait(120s)
  tab.click("Pause")
  expect not is_sun_covered(tab, 120)
}

test "no banner covers the sun or a farmer's eyes, at any time of day, on any size of screen" {
  set_time_limit(5m)
  tab = open_valley()
  var now = 0
  for second in [0, 1, 40, 80, 119, 121, 160, 200, 239] {
    if second > now {
      tab.press("p")
      wait(1s * (second - now))
      tab.press("p")
      now = second
    }

    for (wide, high) in [(1700, 884), (768, 1024), (844, 390), (568, 320), (360, 740)] {
      tab.resize(wide, high)
      expect not is_sun_covered(tab, second) and not are_eyes_covered(tab)
      expect not tab.overflows_horizontally(css("html"))
    }
  }
}
