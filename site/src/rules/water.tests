test "the drop that's poured or dried up is the one that leaves the canal" {
  var water = Water(id => Drop { id })
  water.pour(5, 2)
  water.evaporate(9)
  expect water.in_canal.size == 698
  expect not water.in_canal.any(drop => drop.id == 5 or drop.id == 9)
  expect water.in_fields == [0, 0, 1, 0, 0, 0, 0]
  expect water.lost_to_sun == 1
}

test "one field can take every drop" {
  var water = Water(id => Drop { id })
  for _ in 0..700 { water.pour(0, last_farm) }
  expect water.in_canal.is_empty() and water.in_fields == [0, 0, 0, 0, 0, 0, 700]
}
