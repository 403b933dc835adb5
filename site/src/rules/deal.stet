// Deals the habits out to the farms.
import random { Rng }

import ./habits { Habit }
import ./water { Farm, farm_count, last_farm }

// The patient woman always has the far end. The rest are shuffled until they make sense.
pub fn deal_habits(edit rng: Rng) -> List<Habit> {
  claim result.size == farm_count and result[last_farm] == :patient

  loop {
    var habits = shuffled_habits(edit rng)
    habits.push(:patient)
    if habits.size == farm_count and makes_sense(habits) { return habits }
  }
}

// Four habits are in every valley, and two of the other three.
fn shuffled_habits(edit rng: Rng) -> List<Habit> {
  var habits: List<Habit> = [:dainty, :copycat]
  habits.push(:envious(rng.below(last_farm)))
  habits.push(:proud(rng.below(last_farm)))
  habits.append(rng.sample([Habit.contrary, Habit.sneaky, Habit.shady], 2))
  rng.shuffle(edit habits)
  habits
}

// Beans are watched only from next door. Two farmers never wait for each other's, since neither
// would ever open, and the first farmer has no gate upstream to watch.
fn makes_sense(habits: [Habit]) -> Bool {
  for farm, habit in habits {
    other = watched_farm(habit, farm) else continue
    if other < 0 or (other - farm).abs() != 1 { return false }
    if watched_farm(habits[other], other) == farm { return false }
  }

  true
}

fn watched_farm(habit: Habit, farm: Farm) -> Int? {
  match habit.focus() {
    :beans_of(neighbor) => neighbor
    :upstream_gate => farm - 1
    else => none
  }
}
