// Plays a day by the rules alone, with no page.
import ../rules/day { Day }
import ../rules/planks { Plank }
import ../rules/valley { Seed, Valley }
import ../rules/vector { Vector }

// Plays with the paddle out of the picture until something is so, which the day has to last for.
pub fn leave_alone_until(edit day: Day, is_so: fn(Day) -> Bool) {
  while not is_so(day) {
    expect not day.is_over()
    _ = day.advance(none)
  }
}

pub fn leave_alone(edit day: Day, until_second: Int) {
  leave_alone_until(edit day, it => it.tick >= until_second * 30 or it.is_over())
}

// A valley's day, left alone from dawn to its end, or to an earlier second.
pub fn left_alone(seed: Seed, until_second: Int = 240) -> Day {
  var day = Day(Valley(seed))
  leave_alone(edit day, until_second)
  day
}

pub fn is_won(day: Day) -> Bool { day.water.in_fields.all(share => share >= 70) }

pub fn lay(edit day: Day, at: Vector) -> Plank {
  expect day.lay_or_lift(at) == :laid
  day.planks[day.planks.size - 1]
}

pub fn tag_of(day: Day, plank: Plank) -> Size { plank.tag(day.planks, day.water.in_canal) }
