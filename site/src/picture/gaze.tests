import ../helpers/days { leave_alone_until }
import ../helpers/measuring { below_gate }
import ../rules/valley { Valley }

// Valley 1 has these habits: dainty, copycat, envious of 1, proud against 2, sneaky, contrary.
test "each farmer's sight line ends on what their habit goes by" {
  var today = Day(Valley(1))
  while today.water.in_fields[1] < 30 { _ = today.advance(xy(600.0, 400.0)) }
  valley = today.valley
  expect target_of(today, 0) == eyes_of(today, 0) + xy(0.0, 74.0)
  expect target_of(today, 1) == valley.plots[0].gate
  expect target_of(today, 2) == valley.on_farm(1, beans_foot) - xy(0.0, 8.0 + 3.0 * 13.0)
  expect target_of(today, 3) == valley.on_farm(2, beans_foot) - xy(0.0, 8.0)
  expect target_of(today, 4) == xy(600.0, 400.0)
  expect target_of(today, 5) == valley.plots[4].gate
  foremost = valley.canal.nearest_station(target_of(today, 6) else panic("there's water"))
  expect today.water.in_canal.all(drop => drop.station <= foremost)
  expect target_of(Day(Valley(4)), 0) == xy(130.0, 60.0)
}

// The claim measures along the canal. Forty stations are 200 units, and a drop can be by either
// bank.
test "the drop that Ines looks at is by her gate in the picture too, just while it's open" {
  set_time_limit(2m)
  var today = Day(Valley(13)), moves = 0
  while not today.is_over() {
    moves += today.advance(none).count(event => event == :gate_moved(6))
    drop = target_of(today, 6) else panic("some water is left")
    distance = drop.distance_to(today.valley.plots[6].gate)
    expect if today.gates[6] { distance < 220.0 } else { distance > 180.0 }
  }

  expect moves >= 4
}

test "Ines looks over a plank at one of the drops that it holds" {
  set_time_limit(2m)
  var today = Day(Valley(9))
  spot = below_gate(today.valley, 6, -100)
  expect today.lay_or_lift(spot) == :laid
  leave_alone_until(edit today, it => {
    it.water.in_canal.count(drop => drop.position.distance_to(spot) < 40.0) >= 10
  })

  expect today.gates[6] and target_of(today, 6) is some(drop) and drop.distance_to(spot) < 35.0
}
