// The player's three planks: where one may stand, what a press does with them, and how one slides.
import ./canal { Canal, Station }
import ./valley { Valley }
import ./vector { Vector }
import ./water { Drop, last_farm }

pub const plank_count = 3

const lay_range = 120.0
const lift_range = 40.0
const hold_range = 25.0
const least_gap = 12  // In stations, which makes 60 units.

// A plank stands halfway between this station and the one before. A drop belongs to its nearest
// station, so that says which side of the plank it's on.
pub data Plank { station: Int }

// Whether the plank is downstream of a station.
pub fn Plank.is_below(self, station: Int) -> Bool { station < @station }

pub spec fn are_on_same_sides(one: Drop, other: Drop, planks: [Plank]) -> Bool {
  every plank in planks {
    (one.station < plank.station) == (other.station < plank.station)
  }
}

pub fn Plank.middle(self, dug: Canal) -> Vector {
  dug.stations[@station - 1].center.toward(dug.stations[@station].center, 0.5)
}

pub fn Plank.downstream(self, dug: Canal) -> Vector {
  (dug.stations[@station].center - dug.stations[@station - 1].center).with_length(1.0)
}

// Where it meets the left bank and the right.
pub fn Plank.ends(self, dug: Canal) -> (Vector, Vector) {
  (above, below) = (dug.stations[@station - 1], dug.stations[@station])
  line = Station { center: @middle(dug), downstream: @downstream(dug) }
  (line.beside(-max(above.left, below.left)), line.beside(max(above.right, below.right)))
}

// How far a point is from the nearest part of the plank.
pub fn Plank.distance_to(self, dug: Canal, point: Vector) -> F64 {
  (left, right) = @ends(dug)
  span = right - left
  point.distance_to(left.toward(right, ((point - left).dot(span) / span.dot(span)).clamp(0.0, 1.0)))
}

// The rule in the picture's units, five to a station. It's kept apart from `is_allowed`, which it
// checks. A gate may be half a station from its own, so it's given that much more room.
pub spec fn are_well_placed(planks: [Plank], valley: Valley) -> Bool {
  planks.size <= 3 and every i, plank in planks {
    valley.plots[0].station < plank.station < valley.plots[6].station
      and (every plot in valley.plots {
        (10 * (plank.station - plot.station) - 5).abs() >= 2 * 60 + 5
      })
      and every j, other in planks { i == j or (5 * (plank.station - other.station)).abs() >= 60 }
  }
}

fn is_allowed(plank: Plank, planks: [Plank], valley: Valley) -> Bool {
  valley.plots.all(plot => not (-least_gap < plank.station - plot.station <= least_gap))
    and planks.all(other => (plank.station - other.station).abs() >= least_gap)
}

fn allowed_spots(planks: [Plank], valley: Valley) -> List<Plank> {
  var spots = List<Plank>()
  for station in valley.plots[0].station + 1..valley.plots[last_farm].station {
    if is_allowed(Plank { station }, planks, valley) { spots.push(Plank { station }) }
  }

  spots
}

fn nearest_within(range: F64, planks: [Plank], dug: Canal, point: Vector) -> Plank? {
  nearest = try planks.min_by(plank => plank.distance_to(dug, point))
  if nearest.distance_to(dug, point) <= range { nearest } else { none }
}

pub type Outcome = laid | lifted | too_far | none_in_hand

pub fn lay_or_lift(edit planks: List<Plank>, valley: Valley, at: Vector) -> Outcome {
  proved require are_well_placed(planks, valley)
  claim are_well_placed(planks, valley)

  // A press lays one plank, lifts one, or is refused, and the others stay where they are.
  claim match result {
    :laid => planks.size == (old planks).size + 1 and every kept in old planks { planks.has(kept) }
    :lifted => planks.size == (old planks).size - 1
      and every kept in planks { (old planks).has(kept) }
    :too_far => planks == old planks and planks.size < 3
    :none_in_hand => planks == old planks and planks.size == 3
  }

  if nearest_within(lift_range, planks, valley.canal, at) is some(plank) {
    _ = planks.remove(planks.find(plank) else panic("it's standing"))
    return :lifted
  }

  if planks.size == plank_count { return :none_in_hand }
  spots = allowed_spots(planks, valley)
  planks.push(nearest_within(lay_range, spots, valley.canal, at) else return :too_far)
  :laid
}

// The plank whose tag a press takes hold of. Tags are too far apart for there to be two.
pub fn with_tag_at(planks: [Plank], dug: Canal, point: Vector) -> Plank? {
  claim if result is some(plank) {
    planks.has(plank) and plank.middle(dug).distance_to(point) <= 25.0
  } else {
    every plank in planks { not (plank.middle(dug).distance_to(point) <= 25.0) }
  }

  planks.first_where(plank => plank.middle(dug).distance_to(point) <= hold_range)
}

// The allowed spots that have no gate or other plank between them and this one.
fn Plank.stretch(self, planks: [Plank], valley: Valley) -> List<Plank> {
  others = planks.filter(other => other != self)
  allowed_spots(others, valley).filter(spot => {
    valley.plots.all(plot => spot.is_below(plot.station) == @is_below(plot.station))
      and others.all(other => spot.is_below(other.station) == @is_below(other.station))
  })
}

// How far it gets toward a goal. If it passed a drop, that drop would have crossed it.
fn Plank.short_of_drops(self, goal: Plank, drops: [Drop]) -> Plank {
  claim min(@station, goal.station) <= result.station <= max(@station, goal.station)
  claim every drop in drops { (drop.station < result.station) == (drop.station < @station) }

  // It falls short only if one more station would take it past a drop.
  claim if result.station < goal.station {
    any drop in drops { drop.station == result.station }
  }

  claim if result.station > goal.station {
    any drop in drops { drop.station == result.station - 1 }
  }

  var station = goal.station
  for drop in drops {
    station = if @is_below(drop.station) {
      max(station, drop.station + 1)
    } else {
      min(station, drop.station)
    }
  }

  Plank { station }
}

// The same planks stand, and each has every drop, gate and plank on the side where it had them.
pub spec fn has_passed_nothing(
  before: [Plank],
  after: [Plank],
  valley: Valley,
  drops: [Drop],
) -> Bool {
  after.size == before.size and every i, now in after {
    was = before[i]
    (every drop in drops { (drop.station < now.station) == (drop.station < was.station) })
      and (every plot in valley.plots {
        (plot.station < now.station) == (plot.station < was.station)
      })
      and every j, other in after {
        (other.station < now.station) == (before[j].station < was.station)
      }
  }
}

// Slides a plank as far as it can go toward the spot in its stretch that's nearest to a point.
pub fn slide(edit planks: List<Plank>, index: Size, valley: Valley, drops: [Drop], toward: Vector) {
  require index < planks.size
  proved require are_well_placed(planks, valley)
  claim are_well_placed(planks, valley)
  claim has_passed_nothing(old planks, planks, valley, drops)
  claim every i, plank in planks { i == index or plank == (old planks)[i] }

  plank = copy planks[index]
  goal = plank.stretch(planks, valley).min_by(spot => spot.distance_to(valley.canal, toward))
    else panic("it stands in its stretch")
  slid = plank.short_of_drops(goal, drops)

  // It ends up between two allowed spots that have no gate or plank between them.
  prove every plot in valley.plots {
    if plot.station < plank.station {
      slid.station - plot.station > 12
    } else {
      plot.station - slid.station >= 12
    }
  }

  prove every i, other in planks {
    i == index
      or if other.station < plank.station {
        slid.station - other.station >= 12
      } else {
        other.station - slid.station >= 12
      }
  }

  planks[index] = slid
}

// The number that a plank wears.
pub fn Plank.tag(self, planks: [Plank], drops: [Drop]) -> Size {
  // It counts the drops above the plank that have no other plank between them and it.
  claim result == drops.count(drop => {
    drop.station < @station and not planks.any(other => drop.station < other.station < @station)
  })

  upstream = planks.filter(other => @is_below(other.station)).max_by(other => other.station)
  drops.count(drop => {
    @is_below(drop.station) and not (upstream is some(next) and next.is_below(drop.station))
  })
}
