// The valleys that are known to be winnable, which are the only ones that the game deals.
import ./valley { Seed }

// The tests' herder wins each of these, and none is won by leaving it alone. README.md says how to
// make the list again.
pub const winnable: List<Seed> = [
  1, 2, 3, 4, 5, 6, 7, 8, 9, 10, 11, 12, 13, 14, 15, 16, 18, 19, 20, 22, 23, 24, 25, 27, 28, 32, 33,
  34, 35, 36, 37, 38, 39, 41, 42, 43, 44, 46, 47, 48, 50,
]

pub fn deal_valley(on_show: Seed) -> Seed {
  claim winnable.has(result) and result != on_show

  others = winnable.filter(seed => seed != on_show)
  others[Random.below(others.size)]
}
