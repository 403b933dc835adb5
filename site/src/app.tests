import test_tabs { BrowserTab, css, open_tab, wait }

import ./rules/valley { Valley }

with test_tabs

// How many of the canal's stations in this range have a drop drawn at their center.
fn drops_seen(tab: BrowserTab, from: Size, to: Size) -> Int {
  scale = tab.bounding_box(css("#valley")).width / 1280.0
  Valley(1).canal.stations[from..to].count(station => {
    color = tab.color_at(css("#valley"), station.center.x * scale, station.center.y * scale)
    color.r < 120 and color.b > color.r + 60
  })
}

test "the drops wait in the pond until they're let go" {
  tab = open_tab("/")
  tab.set_frame_rate(4)
  wait(6s)
  expect drops_seen(tab, 0, 18) > 3 and drops_seen(tab, 35, 55) == 0
  tab.click("Let the water go")
  wait(6s)
  expect drops_seen(tab, 35, 55) > 3
}
