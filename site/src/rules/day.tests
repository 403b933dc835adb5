import ../helpers/days { leave_alone_until, left_alone }
import ../helpers/measuring { is_between_banks }
import ./guesses { Guess, right_guess }
import ./valley { Seed }

fn with_paddle_held(seed: Seed, at: Vector, seconds: Int) -> Day {
  var day = Day(Valley(seed))
  while day.tick < seconds * 30 and not day.is_over() { _ = day.advance(at) }
  day
}

test "left alone, a valley doesn't share its water fairly" {
  set_time_limit(3m)
  shares = left_alone(each(1..=8)).water.in_fields
  expect shares[6] < 70 and shares.any(share => share > 140)
}

test "left alone, valley 9 floods the far end, and leaves Bram with nothing" {
  set_time_limit(2m)
  shares = left_alone(9).water.in_fields
  expect shares[6] > 140 and shares[3] == 0
}

test "however the paddle thrashes, each drop is between the banks or has left just once" (
  seed: Seed,
  aims: List<u8>,
) {
  set_time_limit(2m)
  var day = Day(Valley(seed)), gone = List<Int>()
  for aim in aims[..min(aims.size, 6)] {
    for _ in 0..25 {
      for event in day.advance(day.valley.canal.stations[aim / 4].center) {
        if event is :entered(drop, _, _) | :evaporated(drop) { gone.push(drop.id) }
      }

      _ = day.slap(day.valley.canal.stations[aim / 4].center)
    }

    for drop in day.water.in_canal { expect is_between_banks(day, drop) }
  }

  expect (gone + day.water.in_canal.map(drop => drop.id)).sorted()
    == List.filled_by(700, id => Int(id))
}

// The claims say where a drop is as it enters, and not how it got there.
test "each drop that enters a field has walked up to its gate" {
  set_time_limit(2m)
  var day = Day(Valley(14))
  while not day.is_over() {
    before = copy day.water.in_canal
    for event in day.advance(none) {
      :entered(drop, farm, _) = event else continue
      earlier = before.first_where(other => other.id == drop.id) else panic("it was in the canal")
      expect earlier.position.distance_to(day.valley.plots[farm].gate) < 15.0 + 190.0 / 30.0
    }
  }

  expect day.water.in_fields.all(share => share > 0)
}

// In valley 1, the first farmer is the dainty one.
test "the twentieth drop wets the dainty farmer's feet, and the gate is shut for five seconds" {
  var day = Day(Valley(1))
  leave_alone_until(edit day, it => not it.gates[0])
  expect day.water.in_fields[0] == 20
  shut_at = day.tick
  leave_alone_until(edit day, it => it.gates[0])
  expect day.tick - shut_at == 150 and day.water.in_fields[0] == 20
}

// In valley 3, the first farmer is the sneaky one.
test "the sneaky farmer shuts the gate only while the paddle is near" {
  gate = Valley(3).plots[0].gate
  expect not with_paddle_held(3, gate + Vector { y: -140.0 }, 1).gates[0]
  expect with_paddle_held(3, gate + Vector { y: -160.0 }, 1).gates[0]
}

// In valley 4, the first farmer is the shady one.
test "a cloud stops the sun from taking drops, and opens the shady farmer's gate" {
  sunny = left_alone(4, until_second: 6)
  (clouding, clearing) = (left_alone(4, until_second: 7), left_alone(4, until_second: 13))
  expect not sunny.gates[0] and clouding.gates[0] and clearing.gates[0]
  expect clouding.water.lost_to_sun == 7 and clearing.water.lost_to_sun == 7
}

test "the sun never takes a drop from a pool, and the day ends at four minutes" {
  var day = Day(Valley(1))
  while not day.is_over() {
    for event in day.advance(none) {
      if event is :evaporated(drop) {
        expect not day.valley.canal.is_in_pool(drop.station, drop.position)
      }
    }
  }

  expect day.tick == 7200 and day.water.in_canal.size > 20
}

test "the patient woman opens her gate when the water comes" {
  var day = Day(Valley(9))
  expect not day.gates[6]
  leave_alone_until(edit day, it => it.gates[6])
  expect day.water.in_canal.any(drop => drop.position.distance_to(day.valley.plots[6].gate) < 220.0)
}

// In valley 4, one stray drop reaches the far end.
test "the patient woman shuts her gate again once the water has gone" {
  var day = Day(Valley(4))
  leave_alone_until(edit day, it => it.gates[6])
  leave_alone_until(edit day, it => not it.gates[6])
  expect not day.is_over() and day.water.in_fields[6] == 1
  expect day.water.in_canal.all(drop => drop.position.distance_to(day.valley.plots[6].gate) > 180.0)
}

// A bystander's idea of which gates should be open, which never reads the farmers' own scene.
// `history` has the fields' shares at each tick so far.
fn expected_gates(day: Day, hand: Vector?, history: [List<Size>]) -> List<Bool> {
  tick = history.size - 1
  (shares, five_seconds_ago) = (history[tick], history[max(tick - 150, 0)])
  List.filled_by(7, farm => {
    plot = day.valley.plots[farm]
    match day.valley.habits[farm] {
      :envious(other) => shares[other] / 10 >= shares[farm] / 10 + 1
      :proud(other) => shares[other] / 10 >= shares[farm] / 10 + 2
      :dainty => shares[farm] / 20 == five_seconds_ago[farm] / 20
      :copycat => day.gates[farm - 1]
      :contrary => not day.gates[farm - 1]
      :sneaky => not (hand is some(at) and (at.x - plot.gate.x).hypot(at.y - plot.gate.y) < 150.0)
      :shady => 6.5 < F64(tick % 600) / 30.0 < 13.5
      :patient => day.water.in_canal.any(drop => drop.station > plot.station - 40)
    }
  })
}

// Comes down over each field in turn, and is then lifted for as long.
fn visiting_hand(day: Day) -> Vector? {
  plot = try day.valley.plots.get(day.tick / 60 % 14)
  plot.gate - Vector { y: 210.5 - F64(day.tick % 60) * 2.0 }
}

test "all day long, each gate opens and shuts just when a bystander expects" {
  set_time_limit(2m)
  var moves_seen = Set<(Guess, Bool)>()
  for seed in [1, 9, 14] {
    var day = Day(Valley(seed))
    var history: List<List<Size>> = [day.water.in_fields]
    while not day.is_over() {
      hand = visiting_hand(day)
      for event in day.advance(hand) {
        if event is :gate_moved(farm) {
          moves_seen.add((right_guess(day.valley.habits[farm]), day.gates[farm]))
        }
      }

      history.push(day.water.in_fields)
      expect day.gates == expected_gates(day, hand, history)
    }
  }

  // Each of the eight habits has both opened a gate and shut one.
  expect moves_seen.size == 16
}

test "a paddle midstream below a bend holds the herd back, and fills the pool" {
  dug = Valley(1).canal
  dam = dug.pools[0].station + 32
  held = with_paddle_held(1, dug.stations[dam].center, 60)
  free = left_alone(1, until_second: 60)
  expect napping(held) > 150 and napping(held) > napping(free) + 50
  expect held.water.in_fields[2] < 20 and free.water.in_fields[2] > 100
}

fn napping(day: Day) -> Size {
  day.water.in_canal.count(drop => day.valley.canal.is_in_pool(drop.station, drop.position))
}

// Sweeps down the canal, slapping as it goes, and boils down where every drop was at each second.
fn fingerprint_of_day(take day: Day) -> u64 {
  var print = u64(0)
  while not day.is_over() {
    hand = day.valley.canal.stations[day.tick / 12].center
    _ = day.advance(hand)
    if day.tick % 30 != 0 { continue }
    _ = day.slap(hand)
    for drop in day.water.in_canal {
      for part in [F64(drop.id), drop.position.x, drop.position.y] {
        print = print *% 31 +% part.bits()
      }
    }
  }

  print
}

// These were recorded before there were planks.
const days_before_planks: List<(Seed, u64)> = [
  (1, 15794244048732187624), (2, 470210958427149834), (9, 12853720792938389239),
]

test "a day with no plank goes exactly as it did before there were any" {
  set_time_limit(2m)
  (seed, print) = each(days_before_planks)
  var day = Day(Valley(seed))
  if each(false, true) {
    pool = day.valley.canal.pools[0].center
    expect day.lay_or_lift(pool) == :laid and day.lay_or_lift(pool) == :lifted
  }

  expect fingerprint_of_day(day) == print
}
