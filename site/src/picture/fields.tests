import test_tabs { wait }

import ../reading { stalk_seen }
import ../sitting { Sitting }

test "a stalk of 28 leaves can be read, like the rest, in both pictures" with test_tabs {
  set_time_limit(5m)
  var sitting = Sitting(2)
  sitting.play_seconds(100)
  (tab, place) = (sitting.tab, sitting.today.valley)
  expect sitting.today.water.in_fields == [80, 80, 0, 283, 26, 0, 0]
  tab.click("Pause")
  wait(2s)
  expect List.filled_by(7, farm => stalk_seen(tab, place.on_farm(farm, beans_foot), 1.0))
    == [8, 8, 0, 28, 2, 0, 0]
  tab.click("Harvest now")
  expect List.filled_by(7, farm => stalk_seen(tab, xy(139.0 + 181.0 * F64(farm), 560.0), 2.25))
    == [8, 8, 0, 28, 2, 0, 0]
}
