import ../helpers/days { is_won, left_alone }
import ../helpers/herder { herd_all_day }
import ../helpers/orders { winning_orders }
import ./day { Day }
import ./valley { Valley }

expect winnable.size >= 30 and Set.of(winnable).size == winnable.size and winnable.has(1)

test "a herder with one paddle can give all seven a fair share, in each valley on the list" {
  set_time_limit(10m)
  seed = each(winnable)
  var day = Day(Valley(seed))
  herd_all_day(edit day, winning_orders(seed))
  expect is_won(day)
}

test "no valley on the list is won by leaving it alone" {
  set_time_limit(10m)
  expect not is_won(left_alone(each(winnable)))
}

test "every other valley on the list gets dealt" {
  on_show: Seed = each(1, 17, 50)
  dealt = Set.of(List.filled_by(2000, _ => deal_valley(on_show)))
  expect winnable.all(seed => dealt.has(seed) == (seed != on_show))
}
