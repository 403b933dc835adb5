// Where a plank that's slid ends up, and what that does to the herd.
import random

import ../helpers/days { lay, leave_alone, tag_of }
import ../helpers/measuring {
  below_gate, drops_below, is_between_banks, spots_by_the_rules, units_down, units_past,
}
import ./day { Day }
import ./planks { Plank, with_tag_at }
import ./valley { Seed, Valley }
import ./vector { heading, xy }

fn units_below_gate(day: Day, plank: Plank, farm: Int) -> F64 {
  dug = day.valley.canal
  units_down(dug, plank.middle(dug)) - units_down(dug, day.valley.plots[farm].gate)
}

test "a tag is taken hold of from 25 units around its middle, and no further" {
  dug = Valley(2).canal
  both = [Plank { station: 530 }, Plank { station: 542 }]
  (plank, way) = (each(both), heading(F64(each(0..12)) / 2.0))
  expect with_tag_at(both, dug, plank.middle(dug) + way * 24.9) == plank
  expect with_tag_at(both, dug, plank.middle(dug) + way * 25.1) is none
}

test "a plank that's slid round into a bend leaves the day just as laying it there does" {
  set_time_limit(2m)
  var slid = Day(Valley(2)), laid = Day(Valley(2))
  bend = slid.valley.canal.pools[0].center
  plank = lay(edit slid, below_gate(slid.valley, 1, 100))
  expect slid.slide(plank, bend) == lay(edit laid, bend) and slid.planks == laid.planks
  for second in [30, 60] {
    leave_alone(edit slid, second)
    leave_alone(edit laid, second)
    expect slid.water == laid.water and slid.gates == laid.gates
  }
}

test "a plank that's slid away from the herd stops short of Otto's gate, and the herd walks up" {
  set_time_limit(2m)
  var day = Day(Valley(2))
  first = lay(edit day, below_gate(day.valley, 0, 235))
  leave_alone(edit day, 60)
  expect tag_of(day, first) == 580
  plank = day.slide(first, below_gate(day.valley, 1, 100))
  expect -65.0 < units_below_gate(day, plank, 1) <= -60.0
  leave_alone(edit day, 90)
  expect day.water.in_canal.count(drop => plank.station - drop.station < 20) > 300
  expect tag_of(day, plank) == 561 and day.water.lost_to_sun == 59
  expect day.water.in_fields == [80, 0, 0, 0, 0, 0, 0]
}

test "a plank stops 60 units from the next plank, or from a gate" {
  var day = Day(Valley(2))
  gate = day.valley.plots[2].gate
  upper = lay(edit day, below_gate(day.valley, 2, 100))
  lower = day.slide(lay(edit day, below_gate(day.valley, 2, 300)), gate)
  expect day.planks == [upper, lower] and 5 * (lower.station - upper.station) == 60
  top = day.slide(upper, gate)
  expect day.planks == [top, lower] and 60.0 <= units_below_gate(day, top, 2) < 65.0
}

// The slow way, from README.md's rules for sliding: it walks out from the plank until it comes to a
// spot that's too near to a gate or another plank.
fn stretch_by_the_rules(day: Day, plank: Plank, room_for_gates: F64) -> List<Plank> {
  var without = copy day, stretch: List<Plank> = [plank]
  expect without.lay_or_lift(plank.middle(day.valley.canal)) == :lifted
  allowed = spots_by_the_rules(without, room_for_gates)
  for way in [-1, 1] {
    var next = Plank { station: plank.station + way }
    while allowed.has(next) {
      stretch.push(next)
      next.station += way
    }
  }

  stretch
}

// Planks go by stations, so a spot that's less than one inside the limit may be passed over.
test "with no drop in the way, a plank goes to the place in its stretch that's nearest the pointer" (
  seed: Seed,
  farms: (u8, u8, u8),
  drags: List<(u8, u8, u8)>,
) {
  set_time_limit(2m)
  var day = Day(Valley(seed))
  dug = copy day.valley.canal
  for i, farm in [farms.0, farms.1, farms.2] {
    _ = lay(edit day, below_gate(day.valley, farm % 6, 80 + 80 * i))
  }

  for (which, x, y) in drags {
    (at, before) = (xy(F64(x) * 5.0, F64(y) * 3.37), copy day)
    plank = before.planks[which % 3]
    slid = day.slide(plank, at)
    expect day.planks == before.planks.map(it => if it == plank { slid } else { it })
    expect stretch_by_the_rules(before, plank, 60.0).has(slid)
    for spot in stretch_by_the_rules(before, plank, 65.0) {
      expect slid.distance_to(dug, at) <= spot.distance_to(dug, at)
    }
  }
}

test "a plank that's slid at the herd, from above or below, goes up to the first drop and stops" {
  set_time_limit(2m)
  var day = Day(Valley(2))
  valley = copy day.valley
  dam = lay(edit day, below_gate(valley, 0, 300))
  leave_alone(edit day, 25)
  behind = lay(edit day, below_gate(valley, 0, 80))
  leave_alone(edit day, 45)
  ahead = day.slide(dam, valley.plots[1].gate)
  (plank, farm, way) = each((ahead, 0, -1), (behind, 1, 1))
  (before, below) = (copy day, drops_below(day, plank))
  slid = day.slide(plank, valley.plots[farm].gate)
  expect (slid.station - plank.station) * way > 5 and day.water == before.water
  expect drops_below(day, slid) == below and tag_of(day, slid) == tag_of(before, plank)
  expect drops_below(day, Plank { station: slid.station + way }) != below
}

// Two planks have a herd between them. One at a time is pulled at every tick, each way, while the
// paddle thrashes about. A drop may be a hair over the line of a plank that has just come up to it.
test "however long a plank is pulled at the herd, no drop crosses it or is squeezed out" {
  set_time_limit(10m)
  seed: Seed = each(2, 5, 9)
  var day = Day(Valley(seed)), rng = random.new(seed)
  valley = copy day.valley
  _ = lay(edit day, below_gate(valley, 2, -80))
  leave_alone(edit day, 35)
  _ = lay(edit day, below_gate(valley, 1, 80))
  sides = day.planks.map(plank => drops_below(day, plank))
  expect tag_of(day, day.planks[0]) > 50
  for (index, farm) in [(0, 1), (0, 2), (1, 2), (1, 1)] {
    start = day.planks[index].station
    for _ in 0..450 {
      plank = day.slide(day.planks[index], valley.plots[farm].gate)
      hand = plank.middle(valley.canal) + heading(F64(day.tick) / 9.0) * (90.0 * rng.float())
      _ = day.slap(hand)
      _ = day.advance(hand)
      for drop in day.water.in_canal {
        expect is_between_banks(day, drop)
        for i, standing in day.planks {
          past = units_past(day, standing, drop)
          expect past.abs() < 0.5 or (past > 0.0) == sides[i].has(drop.id)
        }
      }
    }

    // The drops have backed away, and it has followed them.
    expect (day.planks[index].station - start) * (if farm == 1 { -1 } else { 1 }) > 20
  }
}
