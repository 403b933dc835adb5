import test_tabs { becomes_true, wait }

import ../looking { open_valley }
import ../reading { is_drop_blue }
import ../rules/valley { Valley }

with test_tabs

// The pond is so crowded that only a drop at its edge has a side to itself.
test "at dawn, a drop that jumps leaves its place in the pond empty" {
  set_time_limit(3m)
  tab = open_valley()
  wait(1s)
  waiting = Day(Valley(1)).water.in_canal
  outermost = waiting.max_by(drop => drop.position.x) else panic("there are 700")
  its_side = outermost.position + xy(3.0, -2.0)
  expect is_drop_blue(tab, its_side)

  // Each drop's turn comes round in under a minute.
  expect becomes_true(1m, () => not is_drop_blue(tab, its_side))
  expect becomes_true(2s, () => is_drop_blue(tab, its_side))
}
