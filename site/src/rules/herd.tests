import ./valley { Valley }

// Lets one drop wander by itself for two seconds.
fn after_a_while(
  place: Valley,
  from: Vector,
  open_plots: [Plot] = [],
  held: Paddle = Paddle {},
) -> Drop {
  var drop = Drop { id: 0, position: from, station: place.canal.nearest_station(from) }
  for tick in 0..60 {
    drop = Surroundings { canal: place.canal, open_plots, planks: [], paddle: held, tick }.step(
      drop,
      Vector {},
    )
  }

  drop
}

test "a drop goes on past a shut gate, and turns back for an open one" {
  place = Valley(1)
  plot = place.plots[0]
  just_past = place.canal.stations[plot.station + 6].center
  expect after_a_while(place, just_past).station > plot.station + 15
  expect after_a_while(place, just_past, open_plots: [plot]).position.distance_to(plot.gate) < 5.0
}

test "a paddle held at an open gate keeps a drop out of it" {
  place = Valley(1)
  plot = place.plots[0]
  from = place.canal.stations[plot.station - 10].center
  drop = after_a_while(place, from, open_plots: [plot], held: Paddle { position: plot.gate })
  expect drop.position.distance_to(plot.gate) > 30.0
}

test "a drop stays in a pool until it's shooed out" {
  place = Valley(1)
  pool = place.canal.pools[0]
  resting = after_a_while(place, pool.center)
  expect place.canal.is_in_pool(resting.station, resting.position)
  shooed =
    after_a_while(place, pool.center, held: Paddle { position: pool.center + pool.outward * 5.0 })
  expect not place.canal.is_in_pool(shooed.station, shooed.position)
}

test "the paddle needs time to rise between slaps" {
  var held = Paddle {}
  expect held.slap(Vector {})
  expect not held.slap(Vector {})
  for _ in 0..24 { held.move_to(Vector {}) }
  expect held.slap(Vector {})
}
