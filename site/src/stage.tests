import test_tabs { BoundingBox, BrowserTab, css, wait }

import ./looking { open_valley }
import ./picture/weather { caption_center, sun_position }
import ./rules/valley { width }

with test_tabs

// Whether the banner is over the sun, its rays, or its caption at its longest.
fn is_sun_covered(tab: BrowserTab, second: Int) -> Bool {
  (picture, sun) = (tab.bounding_box(css("#valley")), sun_position(second * 30))
  unit = picture.width / width

  // There's no caption until the sun has taken a drop, which is after the dawn's wide banner.
  caption = caption_center(second * 30, 18)
  (left, right) = if second == 0 {
    (sun.x - 100.0, sun.x + 50.0)
  } else {
    (min(sun.x - 100.0, caption.x - 115.0), max(sun.x + 50.0, caption.x + 115.0))
  }

  tab.bounding_box(css(".banner")).overlaps(BoundingBox {
    x: picture.x + left * unit,
    y: picture.y,
    width: (right - left) * unit,
    height: (sun.y + 50.0) * unit,
  })
}

// In any valley, the highest eyes are more than 150 units down the picture.
fn are_eyes_covered(tab: BrowserTab) -> Bool {
  picture = tab.bounding_box(css("#valley"))
  sky = 150.0 * picture.width / width
  land = BoundingBox { ..picture, y: picture.y + sky, height: picture.height - sky }
  tab.bounding_box(css(".banner")).overlaps(land)
}

test "the sun can be seen in a pause at noon" {
  set_time_limit(4m)
  tab = open_valley()
  tab.click("Let the water go")
  wait(120s)
  tab.click("Pause")
  expect not is_sun_covered(tab, 120)
}

test "no banner covers the sun or a farmer's eyes, at any time of day, on any size of screen" {
  set_time_limit(5m)
  tab = open_valley()
  var now = 0
  for second in [0, 1, 38, 40, 80, 119, 121, 139, 141, 160, 200, 239] {
    if second > now {
      tab.press("p")
      wait(1s * (second - now))
      tab.press("p")
      now = second
    }

    for (wide, high) in [(1700, 884), (768, 1024), (844, 390), (568, 320), (360, 740)] {
      tab.resize(wide, high)
      expect not is_sun_covered(tab, second) and not are_eyes_covered(tab)
      expect not tab.overflows_horizontally(css("html"))
    }
  }
}
