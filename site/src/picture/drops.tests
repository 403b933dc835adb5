import test_tabs { wait }

import ../helpers/reading { drops_seen_at, is_drop_blue }
import ../helpers/sitting { Sitting }
import ../helpers/tabs { click_and_agree, open_valley }
import ../rules/valley { Valley }
import ./harvest_picture { bed_of }

with test_tabs

// The pond is so crowded that only a drop at its edge has a side to itself.
test "at dawn, a drop that jumps leaves its place in the pond empty" {
  set_time_limit(3m)
  tab = open_valley()
  wait(1s)
  waiting = Day(Valley(1)).water.in_canal
  outermost = waiting.max_by(drop => drop.position.x) else panic("there are 700")
  its_side = outermost.position + xy(3.0, -2.0)

  // Each drop's turn comes round in 52 seconds, and it's in the air for five of these frames.
  frames = List.filled_by(52 * 4, _ => {
    wait(250ms)
    is_drop_blue(tab, its_side)
  })

  // Another drop's white rim may pass over the place, but only for a frame.
  var empty = 0, longest = 0
  for is_there in frames {
    empty = if is_there { 0 } else { empty + 1 }
    longest = max(longest, empty)
  }

  expect longest == 5
}

test "each of the 191 drops left in the canal is seen, in the valley and in the harvest picture" {
  set_time_limit(5m)
  var sitting = Sitting(2)
  sitting.play_seconds(100)
  (tab, water) = (sitting.tab, sitting.today.water)
  expect water.in_canal.size == 191 and water.lost_to_sun == 40
  expect drops_seen_at(tab, sitting.positions_of_drops()) == 191

  // The herd left the pond long ago.
  expect drops_seen_at(tab, Day(Valley(2)).water.in_canal[..50].map(drop => drop.position)) == 0
  click_and_agree(tab, "Harvest now")
  expect drops_seen_at(tab, List.filled_by(191, index => bed_of(index, 191))) == 191
}
