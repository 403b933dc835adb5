// Reads how each neighbor's day went off the harvest picture.
import test_tabs { BrowserTab }

import ../helpers/colors { color_at, is_like, shows }
import ../helpers/sitting { Sitting }
import ../helpers/tabs { click_and_agree, figures }

with test_tabs

// A point of a neighbor, in a farmer's own units, which are measured from the feet.
fn on_neighbor(farm: Farm, point: Vector) -> Vector {
  xy(59.0 + 181.0 * F64(farm), 560.0) + point * 1.55
}

fn has_flag(tab: BrowserTab, flag: Int, color: Str) -> Bool {
  knots = F64(flag) + 0.5
  shows(tab, xy(knots * 1280.0 / 28.0, 16.0 + 22.0 * (knots * 0.2244).sin().abs()), color)
}

// Pale skin is much like the sky, so this looks for the wrist too.
fn has_hand_at(tab: BrowserTab, farm: Farm, hand: Vector, wrist: Vector) -> Bool {
  shows(tab, on_neighbor(farm, hand), neighbor_at(farm).skin)
    and shows(tab, on_neighbor(farm, wrist), ink)
}

type Mouth = smiling | frowning | round

fn mouth_seen(tab: BrowserTab, farm: Farm) -> Mouth {
  chin = List.filled_by(25 * 11, cell => xy(F64(cell % 25 - 12), F64(cell / 25 + 7)))
  var lips = chin.filter(point => {
    point.length() < 18.0
      and is_like(color_at(tab, on_neighbor(farm, point - xy(0.0, 74.0))), "#7c2a22")
  })

  lips.sort_by(point => (point.x, point.y))
  expect lips.size > 10
  (left, middle, right) = (lips[0], lips[lips.size / 2], lips[lips.size - 1])
  if right.x - left.x < 9.0 { return :round }
  if middle.y > (left.y + right.y) / 2.0 { :smiling } else { :frowning }
}

// `side` is -1 for the left, and 1 for the right.
fn is_looking(tab: BrowserTab, farm: Farm, side: F64) -> Bool {
  way = xy(side * 0.9, -0.4)
  [xy(-7.5, -76.0), xy(7.5, -76.0)].all(eye => {
    shows(tab, on_neighbor(farm, eye + way * 8.0), "#1d1512")
      and shows(tab, on_neighbor(farm, eye + way * 1.5), "#ffffff")
  })
}

test "those with a fair share have flags and raised hands, and the rest frown at the tallest beans" {
  set_time_limit(5m)
  var sitting = Sitting(2)
  sitting.play_seconds(100)
  tab = sitting.tab
  click_and_agree(tab, "Harvest now")
  expect figures(tab, ".share b") == [80, 80, 0, 283, 26, 0, 0]
  for farm, is_fair in [true, true, false, true, false, false, false] {
    color: Str = if is_fair { neighbor_at(farm).color } else { paper }
    for run in 0..4 { expect has_flag(tab, run * 7 + farm, color) }
    expect has_hand_at(tab, farm, xy(-30.0, -66.0), xy(-26.0, -62.0)) == is_fair
    expect has_hand_at(tab, farm, xy(-21.0, -28.0), xy(-17.0, -32.0)) != is_fair
    expect is_looking(tab, farm, -1.0) == (not is_fair and farm > 3)
    expect is_looking(tab, farm, 1.0) == (not is_fair and farm < 3)
  }

  expect List.filled_by(7, farm => mouth_seen(tab, farm))
    == [:smiling, :smiling, :frowning, :round, :frowning, :frowning, :frowning]
}
