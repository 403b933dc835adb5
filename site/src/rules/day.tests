import ./herder { Order, Post, herd_all_day }
import ./valley { Seed }

fn after_seconds(seed: Seed, seconds: Int, hand: Vector? = none) -> Day {
  var day = Day(Valley(seed))
  while day.tick < seconds * 30 and not day.is_over() { _ = day.advance(hand) }
  day
}

test "left alone, a valley doesn't share its water fairly" {
  shares = after_seconds(each(1..=8), 240).water.in_fields
  expect shares[6] < 70 and shares.any(share => share > 140)
}

fn order(from: Int, to: Int, post: Post) -> Order { Order { from, to, post } }

// These were found by trying orders at random. If the drops come to move otherwise, find new ones.
table winning_orders(seed: Seed) -> List<Order> {
  1    => [order(0, 12, :below_gate(0)), order(77, 93, :in_gate(4))]
  3    => [order(31, 52, :in_gate(1)), order(83, 91, :below_gate(4))]
  4    => [order(26, 43, :in_gate(1))]
  5    => [order(42, 67, :in_gate(2))]
  6    => [order(11, 15, :below_gate(1))]
  8    => [order(15, 40, :below_gate(1))]
  else => []
}

test "a herder with one paddle can give all seven a fair share" {
  set_time_limit(3m)
  seed: Seed = each(1, 3, 4, 5, 6, 7, 8, 16)
  var day = Day(Valley(seed))
  herd_all_day(edit day, winning_orders(seed))
  expect day.water.in_fields.all(share => share >= 70)
}

test "however the paddle thrashes, each drop is between the banks or has left just once" (
  seed: Seed,
  aims: List<u8>,
) {
  set_time_limit(2m)
  var day = Day(Valley(seed)), gone = List<Int>()
  for aim in aims[..min(aims.size, 6)] {
    for _ in 0..25 {
      for event in day.advance(day.valley.canal.stations[aim / 4].center) {
        if event is :entered(drop, _, _) | :evaporated(drop) { gone.push(drop.id) }
      }

      _ = day.slap(day.valley.canal.stations[aim / 4].center)
    }

    for drop in day.water.in_canal {
      station = day.valley.canal.stations[drop.station]
      expect drop.position.distance_to(station.center) < max(station.left, station.right) + 1.0
    }
  }

  expect (gone + day.water.in_canal.map(drop => drop.id)).sorted()
    == List.filled_by(700, id => Int(id))
}

// In valley 1, the first farmer is the dainty one.
test "the twentieth drop wets the dainty farmer's feet, and the gate is shut for five seconds" {
  var day = Day(Valley(1))
  while day.gates[0] { _ = day.advance(none) }
  expect day.water.in_fields[0] == 20
  shut_at = day.tick
  while not day.gates[0] { _ = day.advance(none) }
  expect day.tick - shut_at == 150 and day.water.in_fields[0] == 20
}

// In valley 3, the first farmer is the sneaky one.
test "the sneaky farmer shuts the gate only while the paddle is near" {
  gate = Valley(3).plots[0].gate
  expect not after_seconds(3, 1, hand: gate + Vector { y: -140.0 }).gates[0]
  expect after_seconds(3, 1, hand: gate + Vector { y: -160.0 }).gates[0]
}

// In valley 4, the first farmer is the shady one.
test "a cloud stops the sun from taking drops, and opens the shady farmer's gate" {
  (sunny, clouding, clearing) = (after_seconds(4, 6), after_seconds(4, 7), after_seconds(4, 13))
  expect not sunny.gates[0] and clouding.gates[0] and clearing.gates[0]
  expect clouding.water.lost_to_sun == 7 and clearing.water.lost_to_sun == 7
}

test "the sun never takes a drop from a pool, and the day ends at four minutes" {
  var day = Day(Valley(1))
  while not day.is_over() {
    for event in day.advance(none) {
      if event is :evaporated(drop) {
        expect not day.valley.canal.is_in_pool(drop.station, drop.position)
      }
    }
  }

  expect day.tick == 7200 and day.water.in_canal.size > 20
}

test "the patient woman opens her gate when the water comes" {
  var day = Day(Valley(9))
  expect not day.gates[6]
  while not day.gates[6] { _ = day.advance(none) }
  expect day.water.in_canal.any(drop => drop.position.distance_to(day.valley.plots[6].gate) < 220.0)
}
