import ./herder { herd_all_day }
import ./valley { Seed }

fn after_seconds(seed: Seed, seconds: Int, hand: Vector? = none) -> Day {
  var day = Day(Valley(seed))
  while day.tick < seconds * 30 and not day.is_over() { _ = day.advance(hand) }
  day
}

test "left alone, a valley doesn't share its water fairly" {
  shares = after_seconds(each(1..=8), 240).water.in_fields
  expect shares[6] < 70 and shares.any(share => share > 140)
}

test "a herder with one paddle can give all seven a fair share" {
  var day = Day(Valley(each(7, 16)))
  herd_all_day(edit day, [])
  expect day.water.in_fields.all(share => share >= 70)
}

test "however the paddle thrashes, each drop is between the banks or has left just once" (
  seed: Seed,
  aims: List<u8>,
) {
  set_time_limit(2m)
  var day = Day(Valley(seed)), gone = List<Int>()
  for aim in aims[..min(aims.size, 6)] {
    for _ in 0..25 {
      for event in day.advance(day.valley.canal.stations[aim / 4].center) {
        if event is :entered(drop, _, _) | :evaporated(drop) { gone.push(drop.id) }
      }

      _ = day.slap(day.valley.canal.stations[aim / 4].center)
    }

    for drop in day.water.in_canal {
      station = day.valley.canal.stations[drop.station]
      expect drop.position.distance_to(station.center) < max(station.left, station.right) + 1.0
    }
  }

  expect (gone + day.water.in_canal.map(drop => drop.id)).sorted()
    == List.filled_by(700, id => Int(id))
}

// In valley 1, the first farmer is the dainty one.
test "the twentieth drop wets the dainty farmer's feet, and the gate is shut for five seconds" {
  var day = Day(Valley(1))
  while day.gates[0] { _ = day.advance(none) }
  expect day.water.in_fields[0] == 20
  shut_at = day.tick
  while not day.gates[0] { _ = day.advance(none) }
  expect day.tick - shut_at == 150 and day.water.in_fields[0] == 20
}

// In valley 3, the first farmer is the sneaky one.
test "the sneaky farmer shuts the gate only while the paddle is near" {
  gate = Valley(3).plots[0].gate
  expect not after_seconds(3, 1, hand: gate + Vector { y: -140.0 }).gates[0]
  expect after_seconds(3, 1, hand: gate + Vector { y: -160.0 }).gates[0]
}

// In valley 4, the first farmer is the shady one.
test "a cloud stops the sun from taking drops, and opens the shady farmer's gate" {
  (sunny, clouding, clearing) = (after_seconds(4, 6), after_seconds(4, 7), after_seconds(4, 13))
  expect not sunny.gates[0] and clouding.gates[0] and clearing.gates[0]
  expect clouding.water.lost_to_sun == 7 and clearing.water.lost_to_sun == 7
}

test "the sun never takes a drop from a pool, and the day ends at four minutes" {
  var day = Day(Valley(1))
  while not day.is_over() {
    for event in day.advance(none) {
      if event is :evaporated(drop) {
        expect not day.valley.canal.is_in_pool(drop.station, drop.position)
      }
    }
  }

  expect day.tick == 7200 and day.water.in_canal.size > 20
}

test "the patient woman opens her gate when the water comes" {
  var day = Day(Valley(9))
  expect not day.gates[6]
  while not day.gates[6] { _ = day.advance(none) }
  expect day.water.in_canal.any(drop => drop.position.distance_to(day.valley.plots[6].gate) < 220.0)
}
