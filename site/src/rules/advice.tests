import ../helpers/days { leave_alone_until }
import ../helpers/herder { herd_all_day }
import ./valley { Valley }

test "the advice follows the day, and gives up only when the water can't go round" {
  var today = Day(Valley(1))
  expect advice_for(today).starts_with("Watch where") and advice_for(today).contains("a plank")
  leave_alone_until(edit today, it => it.water.in_fields[0] >= 70)
  expect advice_for(today).starts_with("Rosa has a fair share.")
  leave_alone_until(edit today, it => advice_for(it).starts_with("There's no longer enough"))
  useful = today.water.in_fields.sum(share => min(share, 70)) + today.water.in_canal.size
  expect useful == 489
}

test "the advice says when everyone has enough" {
  var today = Day(Valley(7))
  herd_all_day(edit today, [])
  expect advice_for(today).starts_with("All seven")
}

test "the advice never sends the paddle to a shut gate" {
  var today = Day(Valley(4))
  leave_alone_until(edit today, it => it.water.in_fields[1] >= 80)
  expect not today.gates[1] and not advice_for(today).starts_with("Otto")
}

test "a herder who dams the spring all day is warned of the sunset" {
  var today = Day(Valley(1))
  dam = today.valley.canal.stations[42].center
  while not today.is_over() and not advice_for(today).starts_with("Hurry") {
    _ = today.advance(dam)
    _ = today.slap(dam)
  }

  expect today.tick == 210 * 30 + 1
}
