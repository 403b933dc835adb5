// Deals the habits out to the farms.
import random { Rng }

import ./habits { Habit }
import ./water { Farm, farm_count, last_farm }

// What a player can count on in any valley. It's kept apart from `makes_sense`, which it checks.
pub spec fn is_fair_deal(habits: [Habit]) -> Bool {
  habits.size == 7 and habits[6] == :patient and every farm in 0..7 {
    match habits[farm] {
      :envious(other) | :proud(other) =>
        (other == farm - 1 or other == farm + 1) and not waits_for(habits[other], other, farm)
      :copycat | :contrary => farm > 0 and not waits_for(habits[farm - 1], farm - 1, farm)
      else => true
    }
  }
}

spec fn waits_for(habit: Habit, farm: Farm, other: Farm) -> Bool {
  match habit {
    :envious(neighbor) | :proud(neighbor) => other == neighbor
    :copycat | :contrary => other == farm - 1
    else => false
  }
}

// However many farmers wait in a line, each for the next, the line never comes back to the first.
pub proof fn nobody_waits_in_a_ring(habits: [Habit], line: [Farm]) {
  require is_fair_deal(habits) and line.size >= 2
  require every at in 1..line.size { waits_for(habits[line[at - 1]], line[at - 1], line[at]) }
  claim line[line.size - 1] != line[0]

  // It can't turn round, so it ends on the side that it set out for.
  claim (line[line.size - 1] > line[0]) == (line[1] > line[0])

  if line.size > 2 { nobody_waits_in_a_ring(habits, line[1..]) }
}

// The patient woman always has the far end. The rest are shuffled until they make sense.
pub fn deal_habits(edit rng: Rng) -> List<Habit> {
  claim is_fair_deal(result)

  loop {
    var habits = shuffled_habits(edit rng)
    habits.push(:patient)
    if habits.size == farm_count and makes_sense(habits) { return habits }
  }
}

// Four habits are in every valley, and two of the other three.
fn shuffled_habits(edit rng: Rng) -> List<Habit> {
  var habits: List<Habit> = [:dainty, :copycat]
  habits.push(:envious(rng.below(last_farm)))
  habits.push(:proud(rng.below(last_farm)))
  habits.append(rng.sample([Habit.contrary, Habit.sneaky, Habit.shady], 2))
  rng.shuffle(edit habits)
  habits
}

// Beans are watched only from next door. Two farmers never wait for each other's, since neither
// would ever open, and the first farmer has no gate upstream to watch.
fn makes_sense(habits: [Habit]) -> Bool {
  for farm, habit in habits {
    other = watched_farm(habit, farm) else continue
    if other < 0 or (other - farm).abs() != 1 { return false }
    if watched_farm(habits[other], other) == farm { return false }
  }

  true
}

fn watched_farm(habit: Habit, farm: Farm) -> Int? {
  match habit.focus() {
    :beans_of(neighbor) => neighbor
    :upstream_gate => farm - 1
    else => none
  }
}
