// Laying and lifting planks on the page, with a mouse and the keys.
import test_tabs { BrowserTab, css, wait }

import ./looking { click_and_agree, figures, open_valley, right_click_at, shows }
import ./picture/dams { pine }
import ./reading { tag_seen }
import ./rules/planks { Plank, below_gate }
import ./rules/valley { Valley }
import ./rules/vector { Vector, xy }
import ./sitting { Sitting }

with test_tabs

const valley_canvas = css("#valley")
const place = Valley(2)
const pond = place.canal.stations[0].center
const above_otto = below_gate(place, 0, 235)

fn tags_at(tab: BrowserTab, middles: [Vector]) -> List<Int?> {
  wait(250ms)
  middles.map(middle => tag_seen(tab, middle))
}

fn totals(tab: BrowserTab) -> List<Int> { figures(tab, ".accounts b")[..3] }

test "a plank that's laid at dawn keeps the herd from Otto until it's lifted" {
  set_time_limit(5m)
  var sitting = Sitting.at_dawn(2)
  tab = copy sitting.tab
  sitting.right_click(above_otto)
  expect tags_at(tab, [above_otto]) == [700]
  tab.click("Let the water go")
  sitting.play_seconds(60)
  expect tab.texts(css(".gate"))[1] == "open" and figures(tab, ".share b")[1..].sum() == 0
  expect figures(tab, ".share b")[0] > 0 and tag_seen(tab, above_otto) == totals(tab)[0]
  sitting.right_click(above_otto)
  sitting.play_seconds(20)
  expect tag_seen(tab, above_otto) is none and figures(tab, ".share b")[1] > 0
}

test "a plank that's laid in a crowd in a pause, and lifted, leaves the day as it was" {
  set_time_limit(5m)
  var sitting = Sitting(2)
  (tab, spot) = (copy sitting.tab, below_gate(place, 1, 100))
  sitting.play_seconds(30)
  tab.click("Pause")
  expect totals(tab) == [521, 159, 20]
  sitting.right_click(spot)
  wait(1s)
  below = sitting.today.water.in_canal.count(drop => drop.station >= place.plots[1].station + 20)
  expect tab.is_visible("Go on") and below > 20 and tag_seen(tab, spot) == 521 - below
  sitting.right_click(spot)
  tab.click("Go on")
  sitting.play_seconds(70)
  expect figures(tab, ".share b") == [80, 80, 0, 283, 26, 0, 0] and totals(tab)[2] == 40
}

test "the page says why a plank isn't laid, and only a new day takes the planks up" {
  set_time_limit(4m)
  tab = open_valley(address: "/?valley=2")
  right_click_at(tab, pond)
  expect tab.has_text(css(".toasts"), "Too far.")
  middles = [below_gate(place, 2, 65), below_gate(place, 4, 100), below_gate(place, 5, 100)]
  for at in [place.plots[2].gate, middles[2], middles[1]] { right_click_at(tab, at) }
  expect not tab.has_text(css(".toasts"), "All three planks are standing.")
  right_click_at(tab, above_otto)
  expect tab.has_text(css(".toasts"), "All three planks are standing.")
  expect tags_at(tab, middles + [above_otto]) == [700, 0, 0, none]

  tab.click("Let the water go")
  tab.click("Start over")
  tab.click("No")
  expect tags_at(tab, middles) == [700, 0, 0]
  click_and_agree(tab, "Start over")
  expect tags_at(tab, middles) == [none, none, none]
}

test "a plank in a bend is drawn from bank to bank, across the pool" {
  set_time_limit(2m)
  tab = open_valley(address: "/?valley=2")
  pool = place.canal.pools[0]
  (left, right) = Plank { station: pool.station }.ends(place.canal)
  right_click_at(tab, left.toward(right, 0.3))
  wait(250ms)
  side = place.canal.stations[pool.station].downstream * 3.0

  // The tag is at three quarters.
  for part in [0.0, 0.2, 0.4, 0.55, 1.0] {
    expect [side, side * -1.0].any(off => shows(tab, left.toward(right, part) + off, pine))
  }
}

// The sitting checks the page against a day in which nobody slapped.
test "B lays and lifts at the paddle, once however long it's held, and never slaps or starts" {
  set_time_limit(4m)
  var sitting = Sitting.at_dawn(2)
  tab = copy sitting.tab
  tab.press("b")
  expect tab.has_text(css(".toasts"), "B lays a plank at the paddle")
  sitting.hold_paddle(xy(above_otto.x.round(), above_otto.y.round()))
  tab.key_down("b")
  tab.key_repeat("b")
  tab.key_up("b")
  expect tags_at(tab, [above_otto]) == [700] and tab.is_visible("Let the water go")
  tab.press("b")
  expect tags_at(tab, [above_otto]) == [none]

  tab.press("p")
  sitting.play_seconds(12)
  for _ in 0..2 { tab.press("b") }
  for _ in 0..2 { tab.right_click(valley_canvas) }
  sitting.play_seconds(20)

  // The mouse has left, but the paddle is still drawn where it was.
  tab.click("Pause")
  tab.press("b")
  expect tags_at(tab, [above_otto])[0] is not none and tab.is_visible("Go on")
}

test "B does nothing at the harvest" {
  set_time_limit(2m)
  tab = open_valley()
  tab.click("Let the water go")
  click_and_agree(tab, "Harvest now")
  tab.press("b")
  expect tab.count(css(".toast")) == 0
}
