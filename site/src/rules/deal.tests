import ./habits { Scene, gates_for }
import ./herder { drops_needed }

fn dealt(seed: Int) -> List<Habit> {
  var rng = random.new(seed)
  deal_habits(edit rng)
}

// A herder with perfect aim, who gives a drop to each open gate that still needs one.
fn shares_with_perfect_aim(village: [Habit]) -> List<Size> {
  var shares: List<Size> = List.filled(7, 0)
  for turn in 0..1500 {
    scene = Scene {
      drops_in_field: shares,
      has_wet_feet: List.filled(7, turn % 2 == 0),
      is_paddle_near: List.filled(7, turn % 2 == 0),
      is_water_near: List.filled(7, true),
      is_sun_hidden: turn % 2 == 0,
    }

    for farm, is_open in gates_for(village, scene) {
      if is_open and shares[farm] < drops_needed(village, farm) { shares[farm] += 1 }
    }
  }

  shares
}

// Here the proud farmer waits for a copycat, who waits for the envious one, who waits for a third.
expect shares_with_perfect_aim(dealt(12929)).all(share => share >= 70)

test "no deal locks a farmer out of a fair share" (seed: u16) {
  expect shares_with_perfect_aim(dealt(seed)).all(share => share >= 70)
}

test "every deal has the brief's three habits, and one that calls for overwatering" (seed: u16) {
  village = dealt(seed)
  expect village.has(:dainty) and village.has(:copycat)
  expect village.any(habit => habit is :envious(_)) and village.any(habit => habit is :proud(_))
}

test "seeds reshuffle the habits" {
  expect Set.of(List.filled_by(50, seed => dealt(seed))).size >= 48
}
