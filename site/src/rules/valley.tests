test "a seed always gives the same valley, and the next seed has other bends" (seed: Seed) {
  expect Valley(seed) == Valley(seed)
  expect Valley(seed).canal != Valley(seed % last_seed + 1).canal
}

test "both banks stay in the picture" (seed: Seed) {
  for station in Valley(seed).canal.stations {
    for bank in [station.beside(-station.left), station.beside(station.right)] {
      expect 10.0 < bank.x < width - 10.0 and 10.0 < bank.y < height - 10.0
    }
  }
}

test "the gates stand on the bank in order, with the last at the far end" (seed: Seed) {
  valley = Valley(seed)
  stations = valley.plots.map(plot => plot.station)
  expect stations == stations.sorted() and stations[6] > valley.canal.stations.size - 10
  for plot in valley.plots {
    expect valley.canal.stations[plot.station].across(plot.gate).abs().is_near(half_width, 2.0)
  }
}

test "each bend has a pool, out of the current" (seed: Seed) {
  dug = Valley(seed).canal
  expect dug.pools.size == 2
  for pool in dug.pools {
    expect dug.is_in_pool(pool.station, pool.center)
    expect dug.kept_inside(pool.station, pool.center) == pool.center
    expect not dug.is_in_pool(pool.station, dug.stations[pool.station].center)
  }
}
