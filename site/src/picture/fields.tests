import test_tabs { wait }

import ../helpers/reading { stalk_seen }
import ../helpers/sitting { Sitting }
import ../helpers/tabs { click_and_agree }
import ../rules/valley { Seed }

test "a stalk of 28 leaves can be read, like the rest, in both pictures" with test_tabs {
  set_time_limit(5m)
  var sitting = Sitting(2)
  sitting.play_seconds(100)
  (tab, valley) = (sitting.tab, sitting.today.valley)
  expect sitting.today.water.in_fields == [80, 80, 0, 283, 26, 0, 0]
  tab.click("Pause")
  wait(2s)
  expect List.filled_by(7, farm => stalk_seen(tab, valley.on_farm(farm, beans_foot), 1.0))
    == [8, 8, 0, 28, 2, 0, 0]
  click_and_agree(tab, "Harvest now")
  expect List.filled_by(7, farm => stalk_seen(tab, xy(139.0 + 181.0 * F64(farm), 560.0), 2.25))
    == [8, 8, 0, 28, 2, 0, 0]
}

// A field gains less than a leaf in a second.
test "a stalk can be read at each count as it grows" with test_tabs {
  set_time_limit(6m)
  var sitting = Sitting(2)
  foot = sitting.today.valley.on_farm(3, beans_foot)
  for leaves in 1..=21 {
    while sitting.today.water.in_fields[3] < leaves * 10 { sitting.play_seconds(1) }

    // Yuki watches these beans. Her ring fades in a pause, and her dots march on.
    sitting.tab.click("Pause")
    wait(2s)
    var seen = 0
    for _ in 0..4 {
      seen = stalk_seen(sitting.tab, foot, 1.0)
      if seen == leaves { break }
      wait(250ms)
    }

    expect seen == leaves
    sitting.tab.click("Go on")
  }
}

// Whether two outlines have bare paper between them, when each is 1.8 wide.
fn are_apart(one: [Vector], other: [Vector]) -> Bool {
  [xy(1.0, 0.0), xy(-1.0, 0.0), xy(0.0, 1.0), xy(0.0, -1.0)].any(way => {
    one.all(near => other.all(far => (far - near).dot(way) > 1.8))
  })
}

// The stalks lean furthest at these moments.
const gusts = [0.98, 2.95]

test "however many drops a field has, no two leaves touch, and up to 14 they're all there" {
  seconds = each(gusts)
  for count in 0..=70 {
    leaves = leaves_on(joints_of(count, seconds))
    expect leaves.size == count or count > 14
    for index, leaf in leaves { expect leaves[..index].all(lower => are_apart(lower, leaf)) }
  }
}

// The water is drawn 5 wider than the banks that the drops keep to.
fn is_over_water(valley: Valley, point: Vector) -> Bool {
  station = valley.canal.stations[valley.canal.nearest_station(point)]
  bank = if station.across(point) < 0.0 { station.left } else { station.right }
  point.distance_to(station.center) < bank + 6.0
}

type Leaves = Int where 0 <= it <= 70

test "no leaf is over the canal, or off the picture" (seed: Seed, some_count: Leaves) {
  expect_leaves_on_land(seed, some_count)
}

test "nor in the valleys where the canal comes closest to Priya's stalk and to Bram's" {
  expect_leaves_on_land(each(6076, 11605), 14)
}

fn expect_leaves_on_land(seed: Seed, some_count: Leaves) {
  valley = Valley(seed)
  for farm in 0..7 {
    for (count, seconds) in [(some_count, 0.0), (70, gusts[0]), (70, gusts[1])] {
      for corner in leaves_on(joints_of(count, seconds)).flat_map(leaf => leaf) {
        point = valley.on_farm(farm, beans_foot) + corner
        expect not is_over_water(valley, point) and 0.0 < point.x < 1280.0
      }
    }
  }
}
