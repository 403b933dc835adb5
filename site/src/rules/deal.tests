import ./habits { Scene, gates_for }

fn dealt(seed: Int) -> List<Habit> {
  var rng = random.new(seed)
  deal_habits(edit rng)
}

// A herder with perfect aim, who gives a drop to each open gate that still needs one.
fn shares_with_perfect_aim(village: [Habit]) -> List<Size> {
  var shares: List<Size> = List.filled(7, 0)
  for turn in 0..1500 {
    scene = Scene {
      drops_in_field: shares,
      has_wet_feet: List.filled(7, turn % 2 == 0),
      is_paddle_near: List.filled(7, turn % 2 == 0),
      is_water_near: List.filled(7, true),
      is_sun_hidden: turn % 2 == 0,
    }

    for farm, is_open in gates_for(village, scene) {
      needed = if village.has(:proud(farm)) or is_watched_in_turn(village, farm) { 80 } else { 70 }
      if is_open and shares[farm] < needed { shares[farm] += 1 }
    }
  }

  shares
}

// If the proud farmer watches the envious one, her neighbor needs the extra leaf too.
fn is_watched_in_turn(village: [Habit], farm: Farm) -> Bool {
  village.find(:envious(farm)) is some(envier) and village.has(:proud(envier))
}

test "no deal locks a farmer out of a fair share" (seed: u16) {
  expect shares_with_perfect_aim(dealt(seed)).all(share => share >= 70)
}

test "every deal has the brief's three habits, and one that calls for overwatering" (seed: u16) {
  village = dealt(seed)
  expect village.has(:dainty) and village.has(:copycat)
  expect village.any(habit => habit is :envious(_)) and village.any(habit => habit is :proud(_))
}

test "seeds reshuffle the habits" {
  expect Set.of(List.filled_by(50, seed => dealt(seed))).size >= 48
}
