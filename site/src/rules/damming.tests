// What planks do to the herd. The claims go by a drop's station, so these go by where it stands.
import random

import ../helpers/days { lay, leave_alone, tag_of }
import ../helpers/measuring { below_gate, drops_below, is_between_banks, units_past }
import ./day { Day }
import ./planks { Plank }
import ./valley { Seed, Valley }
import ./vector { heading }
import ./water { Drop }

// Sweeps up to a plank from `side`, which is -1 for above it, each time by another lane, and slaps.
fn drive_at(edit day: Day, plank: Plank, side: Int) {
  station = day.valley.canal.stations[plank.station + side * (24 - day.tick % 60 / 3)]
  lane = F64(day.tick / 60 % 5) / 4.0
  hand = station.beside(-station.left).toward(station.beside(station.right), lane)
  _ = day.slap(hand)
  _ = day.advance(hand)
}

test "a herd that's swept and slapped at a plank in a bend all day never gets below it" {
  set_time_limit(3m)
  var day = Day(Valley(2)), most_in_pool = 0
  dug = copy day.valley.canal
  plank = lay(edit day, dug.pools[0].center)
  while not day.is_over() {
    drive_at(edit day, plank, -1)
    expect drops_below(day, plank).is_empty() and tag_of(day, plank) == day.water.in_canal.size
    pressing = day.water.in_canal.filter(drop => units_past(day, plank, drop) > -10.0)
    most_in_pool = max(most_in_pool, pressing.count(it => dug.is_in_pool(it.station, it.position)))
  }

  expect day.tick == 7200 and most_in_pool > 20
  expect day.water.in_fields[2..].all(share => share == 0)
}

test "drops that have passed and are slapped back up at a plank never get above it" {
  set_time_limit(3m)
  var day = Day(Valley(2)), nearest = 100.0
  leave_alone(edit day, 35)
  plank = lay(edit day, day.valley.canal.pools[0].center)
  passed = drops_below(day, plank)
  expect passed.size > 50 and tag_of(day, plank) > 50
  while not day.is_over() {
    drive_at(edit day, plank, 1)
    for drop in day.water.in_canal {
      past = units_past(day, plank, drop)
      expect (past > 0.0) == passed.has(drop.id)
      if past > 0.0 and day.tick > 40 * 30 { nearest = min(nearest, past) }
    }
  }

  expect nearest < 8.0
}

test "a plank that's laid in a crowd and lifted again changes nothing" {
  set_time_limit(2m)
  var day = Day(Valley(2))
  leave_alone(edit day, 30)
  (before, spot) = (copy day, below_gate(day.valley, 1, 100))
  plank = lay(edit day, spot)
  expect day.water == before.water and drops_below(day, plank).size > 20
  expect tag_of(day, plank) + drops_below(day, plank).size == 521
  expect day.lay_or_lift(spot) == :lifted
  leave_alone(edit day, 100)
  expect day.water.in_fields == [80, 80, 0, 283, 26, 0, 0] and day.water.lost_to_sun == 40
}

test "drops that a plank holds go on jostling, are taken by the sun, and walk on once it's lifted" {
  set_time_limit(2m)
  var day = Day(Valley(2))
  spot = below_gate(day.valley, 0, 235)
  plank = lay(edit day, spot)
  leave_alone(edit day, 55)
  earlier = copy day.water
  leave_alone(edit day, 60)
  expect day.gates[1] and day.water.in_fields.sum() == day.water.in_fields[0]
  expect tag_of(day, plank) == day.water.in_canal.size
    and day.water.lost_to_sun > earlier.lost_to_sun
  expect day.water.in_canal.all(drop => drop.velocity.length() > 0.0)
  expect day.water.in_canal.count(drop => units_past(day, plank, drop) > -100.0) > 300
  _ = day.lay_or_lift(spot)
  leave_alone(edit day, 80)
  expect day.water.in_fields[1] > 0
}

test "Ines opens for water that's behind a plank, and gets none of it" {
  set_time_limit(2m)
  var day = Day(Valley(9))
  plank = lay(edit day, below_gate(day.valley, 6, -100))
  leave_alone(edit day, 240)
  expect day.gates[6] and tag_of(day, plank) > 70 and day.water.in_fields[6] == 0
}

// In valley 2, Idris is the sneaky one.
test "the farmer who shuts while the paddle is near pays a plank no heed" {
  set_time_limit(2m)
  var day = Day(Valley(2))
  _ = lay(edit day, below_gate(day.valley, 5, 80))
  while not day.is_over() {
    _ = day.advance(none)
    expect day.gates[5]
  }
}

// Each round presses by some drop, and then thrashes the paddle about there for five seconds. A
// drop may start a hair over the line of a plank that's laid on it, and is then under the wood.
test "wherever planks come and go, no drop crosses one or sticks, and each tag is the true count" {
  set_time_limit(10m)
  seed: Seed = each(5, 9, 12, 17, 25, 34)
  var day = Day(Valley(seed)), rng = random.new(seed), ticks_with_planks = 0
  leave_alone(edit day, 10 + seed % 13 * 3)
  for _ in 0..30 {
    spot = (rng.choice(day.water.in_canal) else break).position
    if day.planks.size == 3 {
      _ = day.lay_or_lift(day.planks[rng.below(3)].middle(day.valley.canal))
    }

    _ = day.lay_or_lift(spot)
    at_press = Map.of(day.water.in_canal, drop => (drop.id, drop))
    ticks_with_planks += 150 * min(day.planks.size, 1)
    for _ in 0..150 {
      hand = spot + heading(F64(day.tick) / 9.0) * (90.0 * rng.float())
      _ = day.slap(hand)
      for event in day.advance(hand) {
        :entered(drop, farm, _) = event else continue
        gate = day.valley.plots[farm].station
        expect day.planks.all(plank => plank.is_below(gate) == plank.is_below(drop.station))
      }

      expect_sides_kept(day, at_press)
    }

    expect_true_tags(day)
  }

  expect ticks_with_planks > 3000
}

fn expect_sides_kept(day: Day, at_press: Map<Int, Drop>) {
  for drop in day.water.in_canal {
    expect is_between_banks(day, drop)

    // One that naps in a pool may lie still, in the corner between a plank and the bank.
    expect drop.velocity.length() > 0.0 or day.valley.canal.is_in_pool(drop.station, drop.position)
    for plank in day.planks {
      (was, now) = (units_past(day, plank, at_press[drop.id]), units_past(day, plank, drop))
      expect was.abs() < 0.5 or (was > 0.0) == (now > 0.0)
    }
  }
}

fn expect_true_tags(day: Day) {
  var counted = 0
  for plank in day.planks.sorted_by(plank => plank.station) {
    counted += tag_of(day, plank)
    expect counted == day.water.in_canal.size - drops_below(day, plank).size
    expect day.water.in_canal.all(drop => units_past(day, plank, drop).abs() > 5.0)
  }
}
