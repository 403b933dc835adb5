import test_tabs { BoundingBox, BrowserTab, css, wait }

import ./looking { open_valley }
import ./picture/weather { sun_position }
import ./rules/valley { width }

with test_tabs

// Whether the banner is over the sun, its rays, or the figure to its left.
fn is_sun_covered(tab: BrowserTab, second: Int) -> Bool {
  (picture, sun) = (tab.bounding_box(css("#valley")), sun_position(second * 30))
  unit = picture.width / width
  tab.bounding_box(css(".banner")).overlaps(BoundingBox {
    x: picture.x + (sun.x - 100.0) * unit,
    y: picture.y + (sun.y - 50.0) * unit,
    width: 150.0 * unit,
    height: 100.0 * unit,
  })
}

test "the sun can be seen in a pause at noon" {
  set_time_limit(4m)
  tab = open_valley()
  tab.click("Let the water go")
  wait(120s)
  tab.click("Pause")
  expect not is_sun_covered(tab, 120)
}
