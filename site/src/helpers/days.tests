// Plays a day by the rules alone, with no page.
import ../rules/day { Day }
import ../rules/planks { Plank }
import ../rules/vector { Vector }

pub fn lay(edit day: Day, at: Vector) -> Plank {
  expect day.lay_or_lift(at) == :laid
  day.planks[day.planks.size - 1]
}

pub fn tag_of(day: Day, plank: Plank) -> Size { plank.tag(day.planks, day.water.in_canal) }

pub fn leave_alone(edit day: Day, until_second: Int) {
  while day.tick < until_second * 30 and not day.is_over() { _ = day.advance(none) }
}
