import ../helpers/herder { drops_needed }
import ./habits { Scene, gates_for }
import ./sky
import ./valley { Seed, Valley, last_seed }

fn dealt(seed: Int) -> List<Habit> {
  var rng = random.new(seed)
  deal_habits(edit rng)
}

// Laying out a whole valley is slow, so the tests below deal only its habits.
test "a valley's habits are the first thing that its seed deals" (seed: Seed) {
  expect Valley(seed).habits == dealt(seed)
}

// Many valleys share a deal, so there are only some two thousand.
fn every_deal() -> Set<List<Habit>> { Set.of(List.filled_by(last_seed, index => dealt(index + 1))) }

// A herder with perfect aim, who gives a drop to each open gate that still needs one.
fn shares_with_perfect_aim(village: [Habit]) -> List<Size> {
  var shares: List<Size> = List.filled(7, 0)
  for turn in 0..1500 {
    scene = Scene {
      drops_in_field: shares,
      has_wet_feet: List.filled(7, turn % 2 == 0),
      is_paddle_near: List.filled(7, turn % 2 == 0),
      is_water_near: List.filled(7, true),
      is_sun_hidden: turn % 2 == 0,
    }

    for farm, is_open in gates_for(village, scene) {
      if is_open and shares[farm] < drops_needed(village, farm) { shares[farm] += 1 }
    }
  }

  shares
}

// Here the proud farmer waits for a copycat, who waits for the envious one, who waits for a third.
expect shares_with_perfect_aim(dealt(12929)).all(share => share >= 70)

test "no valley's deal locks a farmer out of a fair share" {
  set_time_limit(2m)
  for village in every_deal() {
    shares = shares_with_perfect_aim(village)
    expect shares.all(share => share >= 70) and shares.sum() <= 700
  }
}

// The same herder, but with the real clouds and wet feet, and gates that let in a drop every fourth
// tick. Each second, the paddle comes to the sneaky farmer or leaves.
fn shares_by_sunset(village: [Habit]) -> List<Size> {
  needed = List.filled_by(7, farm => drops_needed(village, farm))
  var shares: List<Size> = List.filled(7, 0), dry_at = List.filled(7, 0)
  for tick in 0..7200 by 4 {
    if shares.all(share => share >= 70) { break }
    scene = Scene {
      drops_in_field: shares,
      has_wet_feet: dry_at.map(dry => tick < dry),
      is_paddle_near: List.filled(7, tick / 30 % 2 == 0),
      is_water_near: List.filled(7, true),
      is_sun_hidden: sky.is_sun_hidden(tick),
    }

    for farm, is_open in gates_for(village, scene) {
      if not is_open or shares[farm] >= needed[farm] { continue }
      shares[farm] += 1
      if shares[farm] % 20 == 0 { dry_at[farm] = tick + 150 }
    }
  }

  shares
}

test "in every valley, the clouds and wet feet leave time for all seven shares" {
  set_time_limit(2m)
  for village in every_deal() { expect shares_by_sunset(village).all(share => share >= 70) }
}

test "every valley has the brief's three habits, and one that calls for overwatering" {
  set_time_limit(2m)
  for village in every_deal() {
    expect village.has(:dainty) and village.has(:copycat)
    expect village.any(habit => habit is :envious(_)) and village.any(habit => habit is :proud(_))
    expect village.count(habit => habit == :patient) == 1
  }
}

test "seeds reshuffle the habits" {
  expect Set.of(List.filled_by(50, seed => dealt(seed))).size >= 48
}
