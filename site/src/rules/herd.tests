import ./valley { Valley }

// Lets one drop wander by itself for two seconds.
fn after_a_while(
  valley: Valley,
  from: Vector,
  open_plots: [Plot] = [],
  held: Paddle = Paddle {},
) -> Drop {
  var drop = Drop { id: 0, position: from, station: valley.canal.nearest_station(from) }
  for tick in 0..60 {
    drop = Surroundings { canal: valley.canal, open_plots, planks: [], paddle: held, tick }.step(
      drop,
      Vector {},
    )
  }

  drop
}

test "a drop goes on past a shut gate, and turns back for an open one" {
  valley = Valley(1)
  plot = valley.plots[0]
  just_past = valley.canal.stations[plot.station + 6].center
  expect after_a_while(valley, just_past).station > plot.station + 15
  expect after_a_while(valley, just_past, open_plots: [plot]).position.distance_to(plot.gate) < 5.0
}

test "a paddle held at an open gate keeps a drop out of it" {
  valley = Valley(1)
  plot = valley.plots[0]
  from = valley.canal.stations[plot.station - 10].center
  drop = after_a_while(valley, from, open_plots: [plot], held: Paddle { position: plot.gate })
  expect drop.position.distance_to(plot.gate) > 30.0
}

test "a drop stays in a pool until it's shooed out" {
  valley = Valley(1)
  pool = valley.canal.pools[0]
  resting = after_a_while(valley, pool.center)
  expect valley.canal.is_in_pool(resting.station, resting.position)
  shooed =
    after_a_while(valley, pool.center, held: Paddle { position: pool.center + pool.outward * 5.0 })
  expect not valley.canal.is_in_pool(shooed.station, shooed.position)
}

test "the paddle needs time to rise between slaps" {
  var held = Paddle {}
  expect held.slap(Vector {})
  expect not held.slap(Vector {})
  for _ in 0..24 { held.move_to(Vector {}) }
  expect held.slap(Vector {})
}
