import ../helpers/measuring { below_gate, spots_by_the_rules, units_down }
import ./day { Day }
import ./valley { Seed }
import ./vector { xy }

test "a press in the pond is refused, one on a gate lays a plank near it, and a fourth is refused" {
  var day = Day(Valley(2))
  valley = copy day.valley
  expect day.lay_or_lift(valley.canal.stations[0].center) == :too_far and day.planks.is_empty()
  expect day.lay_or_lift(valley.plots[2].gate) == :laid
  from_gate = units_down(valley.canal, day.planks[0].middle(valley.canal))
    - units_down(valley.canal, valley.plots[2].gate)
  expect 60.0 <= from_gate.abs() < 65.0
  for farm in [4, 5] {
    expect day.lay_or_lift(below_gate(valley, farm, 100)) == :laid
  }

  expect day.lay_or_lift(below_gate(valley, 0, 200)) == :none_in_hand and day.planks.size == 3
  expect day.lay_or_lift(below_gate(valley, 4, 100)) == :lifted
  expect day.lay_or_lift(below_gate(valley, 0, 200)) == :laid
}

test "a press lays a plank from 120 units away, and no further" {
  var day = Day(Valley(2))
  bank = Plank { station: day.valley.plots[0].station + 76 }.ends(day.valley.canal).0
  expect day.lay_or_lift(bank - xy(0.0, 123.0)) == :too_far
  expect day.lay_or_lift(bank - xy(0.0, 119.0)) == :laid
}

test "a press within 40 units of any part of a plank lifts it, and one beyond lays another" {
  var day = Day(Valley(2))
  dug = copy day.valley.canal
  _ = day.lay_or_lift(dug.pools[0].center)
  plank = copy day.planks[0]
  for part in [plank.ends(dug).0, plank.middle(dug), plank.ends(dug).1] {
    for way in [plank.downstream(dug), plank.downstream(dug) * -1.0] {
      var near = copy day, beyond = copy day
      expect near.lay_or_lift(part + way * 39.0) == :lifted and near.planks.is_empty()
      expect beyond.lay_or_lift(part + way * 41.0) == :laid
      expect (beyond.planks[1].station - plank.station).abs() >= 12
    }
  }
}

test "a press between two planks lifts the nearer" {
  var day = Day(Valley(2))
  dug = copy day.valley.canal
  both = [Plank { station: 530 }, Plank { station: 542 }]
  for plank in both { _ = day.lay_or_lift(plank.middle(dug)) }
  expect day.planks == both
  (part, left) = each((0.45, 1), (0.55, 0))
  expect day.lay_or_lift(both[0].middle(dug).toward(both[1].middle(dug), part)) == :lifted
  expect day.planks == [both[left]]
}

// Planks go by stations, so a spot that's less than one inside the limit may be passed over.
test "wherever the presses fall, each lifts the nearest plank or takes the nearest allowed place" (
  seed: Seed,
  presses: List<(u8, u8)>,
) {
  set_time_limit(2m)
  var day = Day(Valley(seed))
  dug = copy day.valley.canal
  for (x, y) in presses {
    (at, before) = (xy(F64(x) * 5.0, F64(y) * 3.37), copy day)
    to_lift = before.planks.map(plank => plank.distance_to(dug, at)).min() else 1000.0
    to_lay =
      spots_by_the_rules(before, 65.0).map(plank => plank.distance_to(dug, at)).min() else 1000.0
    match day.lay_or_lift(at) {
      :lifted =>
        expect to_lift <= 40.0 and day.planks.all(plank => plank.distance_to(dug, at) >= to_lift)
      :none_in_hand => expect to_lift > 40.0 and before.planks.size == 3
      :too_far => expect to_lift > 40.0 and to_lay > 120.0
      :laid => {
        laid = day.planks[before.planks.size]
        expect to_lift > 40.0 and laid.distance_to(dug, at) <= min(to_lay, 120.0)
        expect spots_by_the_rules(before, 60.0).has(laid)
      }
    }
  }
}

test "a plank goes straight across, from bank to bank, a pool included" (seed: Seed) {
  day = Day(Valley(seed))
  dug = day.valley.canal
  for plank in spots_by_the_rules(day, 60.0) {
    (left, right) = plank.ends(dug)
    for station in dug.stations[plank.station - 1..=plank.station] {
      expect (right - left).with_length(1.0).dot(station.downstream).abs() < 0.1
      expect station.across(left) < 0.5 - station.left
        and station.across(right) > station.right - 0.5
    }
  }

  for pool in dug.pools {
    (left, right) = Plank { station: pool.station }.ends(dug)
    expect [left, right].any(end => (end - pool.center).dot(pool.outward) > 30.0)
  }
}
