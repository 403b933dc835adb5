// One day in a valley, from sunrise to the harvest. Nothing else can move water or a gate.
import random { Rng }

import ./crowd
import ./habits { Scene, are_kept, gates_for }
import ./herd { Surroundings }
import ./paddle { Paddle }
import ./planks { Outcome, Plank, are_on_same_sides, are_well_placed, has_passed_nothing }
import ./sky { day_ticks, ticks_a_second }
import ./valley { Plot, Valley }
import ./vector { Vector }
import ./water { Drop, Farm, Water, farm_count }

const gate_reach = 15.0
const ticks_between_entries = 4
const paddle_sight = 150.0
const water_sight = 40  // In stations.

// Every twentieth drop slops over a farmer's feet, which then take a while to dry.
const drops_between_slops = 20
const ticks_to_dry = 5 * ticks_a_second

// The sun takes one drop for every ten minutes that drops spend in its light, all told.
const sunlight_per_drop = 600 * ticks_a_second

pub type Day {
  pub readonly valley: Valley,
  pub readonly water: Water,
  pub readonly paddle: Paddle = Paddle {},
  pub readonly planks: List<Plank> = [],
  // Whether any has stood while the day ran.
  pub readonly has_used_planks: Bool = false,
  pub readonly tick: Int = 0,
  pub readonly scene: Scene,
  pub readonly gates: List<Bool>,
  feet_dry_at: List<Int>,
  sunlight: Int = 0,
  rng: Rng,
}
  // Farmers never break their habits, and all that they go by is really so. The figures are written
  // out, so that a slip in a constant above shows here.
  claim are_kept(@valley.habits, @scene, @gates)
  claim @scene.drops_in_field == @water.in_fields
  claim @scene.is_sun_hidden == (195 < @tick % 600 < 405)
  claim @feet_dry_at.size == 7
  claim every farm in 0..7 { @scene.has_wet_feet[farm] == (@tick < @feet_dry_at[farm]) }
  claim every farm, plot in @valley.plots {
    @scene.is_paddle_near[farm]
      == (@paddle.position is some(blade) and blade.distance_to(plot.gate) < 150.0)
  }
  claim every farm, plot in @valley.plots {
    @scene.is_water_near[farm] == any drop in @water.in_canal { is_in_sight(drop, plot) }
  }
  claim are_well_placed(@planks, @valley)

pub spec fn is_in_sight(drop: Drop, plot: Plot) -> Bool { -40 < drop.station - plot.station < 40 }

// What happened in a tick, for the picture and the sound. A field's strokes are numbered from 0.
pub type Event =
  | entered(drop: Drop, farm: Farm, stroke: Int)
  | evaporated(drop: Drop)
  | gate_moved(farm: Farm)

pub fn Day.new(take valley: Valley) -> Day {
  claim identical(result.valley, old valley)
  claim result.tick == 0 and result.water.in_canal.size == 700
  claim result.planks.is_empty() and not result.has_used_planks
  claim every farm in 0..7 { not result.scene.has_wet_feet[farm] }

  water = Water(id => herd.drop_in_pond(valley.canal, id))
  feet_dry_at = List.filled(farm_count, 0)
  scene = look_around(valley, water, Paddle {}, feet_dry_at, 0)
  gates = gates_for(valley.habits, scene)
  Day { rng: random.new(valley.seed), valley, water, scene, gates, feet_dry_at }
}

pub fn Day.is_over(self) -> Bool { @tick >= day_ticks or @water.in_canal.is_empty() }

// The drop that has the least of the canal between it and a farm's gate.
pub fn Day.nearest_drop(self, farm: Farm) -> Drop? {
  claim if result is some(drop) { @water.holds_exactly(drop) } else { @water.in_canal.is_empty() }
  claim @scene.is_water_near[farm]
    == (result is some(drop) and is_in_sight(drop, @valley.plots[farm]))

  @water.in_canal.min_by(drop => (drop.station - @valley.plots[farm].station).abs())
}

pub fn Day.slap(edit self, at: Vector) -> Bool {
  // A slap does nothing until the next tick.
  claim identical(self, Day { ..old self, paddle: @paddle })

  @paddle.slap(at)
}

pub fn Day.lay_or_lift(edit self, at: Vector) -> Outcome {
  // No drop, gate, paddle or clock is moved.
  claim identical(self, Day { ..old self, planks: @planks })

  planks.lay_or_lift(edit @planks, @valley, at)
}

// Gives the plank as it then stands.
pub fn Day.slide(edit self, plank: Plank, toward: Vector) -> Plank {
  // No drop, gate, paddle, clock or other plank is moved, and no drop ends up across a plank.
  claim identical(self, Day { ..old self, planks: @planks })
  claim has_passed_nothing(old @planks, @planks, @valley, @water.in_canal)
  claim every i, was in old @planks {
    @planks[i] == (if was == plank { result } else { was })
  }

  index = @planks.find(plank) else panic("only a standing plank is slid")
  planks.slide(edit @planks, index, @valley, @water.in_canal, toward)
  @planks[index]
}

// Moves the day on by a tick, with the paddle wherever the player holds it.
pub fn Day.advance(edit self, hand: Vector?) -> List<Event> {
  // Most of what's claimed is spelled out in the functions just below.
  claim is_one_tick_later(old self, self, hand)
  claim are_gains_right(result, old @gates, old @water, @water)
  claim are_entries_right(result, @valley, old @water, @water)
  claim is_nothing_given_back(old @water, @water)
  claim are_planks_respected(result, old self, self)

  // The picture hears of just the gates that move.
  claim every farm, is_open in @gates {
    result.has(:gate_moved(farm)) == (is_open != (old @gates)[farm])
  }

  // Each twentieth drop wets its farmer's feet for five seconds, and nothing else does.
  claim every farm, share in @water.in_fields {
    is_slopped = share > (old @water).in_fields[farm] and share % 20 == 0
    @feet_dry_at[farm] == if is_slopped { @tick + 150 } else { (old @feet_dry_at)[farm] }
  }

  // The farmers are behind the times until the last step, so the helpers get fields and not `self`.
  var events = List<Event>()
  @tick += 1
  if not @planks.is_empty() { @has_used_planks = true }
  @paddle.move_to(hand)
  move_herd(edit @water, @valley, @gates, @planks, @paddle, @tick)
  if not sky.is_sun_hidden(@tick) {
    if shine(edit @water, @valley, edit @sunlight, edit @rng) is some(drop) {
      events.push(:evaporated(drop))
    }
  }

  events.append(let_in(edit @water, edit @feet_dry_at, @valley, @gates, @tick))
  @scene = look_around(@valley, @water, @paddle, @feet_dry_at, @tick)
  were_open = replace(edit @gates, gates_for(@valley.habits, @scene))
  events.append(gate_moves(were_open, @gates))
  events
}

// The clock and the paddle that the farmers see are the real ones. No farmer takes up another
// habit, and no gate or bend is moved.
spec fn is_one_tick_later(before: Day, after: Day, hand: Vector?) -> Bool {
  after.tick == before.tick + 1
    and identical(after.paddle.position, hand)
    and identical(after.valley, before.valley)
}

// A field gains just the drops that entered it, so it never gives one back. None gets through a
// shut gate. They come one at a time, so two can't share a stroke, or slip past a twentieth
// together.
spec fn are_gains_right(events: [Event], gates: [Bool], before: Water, after: Water) -> Bool {
  every farm in 0..farm_count {
    after.in_fields[farm] == before.in_fields[farm] + entries(events, farm)
      and entries(events, farm) <= (if gates[farm] { 1 } else { 0 })
  }
}

spec fn entries(events: [Event], farm: Farm) -> Int {
  events.count(event => event is :entered(_, into, _) and into == farm)
}

// A drop that enters a field was in the canal, at that field's gate, and has now left for good.
spec fn are_entries_right(events: [Event], valley: Valley, before: Water, after: Water) -> Bool {
  every event in events {
    if event is :entered(drop, farm, stroke) {
      drop.position.distance_to(valley.plots[farm].gate) < 15.0
        and before.holds(drop.id)
        and not after.holds(drop.id)
        and stroke == before.in_fields[farm]
    }
  }
}

// No drop comes back to the canal, and the sun gives none up.
spec fn is_nothing_given_back(before: Water, after: Water) -> Bool {
  after.lost_to_sun >= before.lost_to_sun and every drop in after.in_canal { before.holds(drop.id) }
}

// The planks stay put, and count as used once one has stood for a tick. No drop crosses one, not
// even in the tick in which it leaves the canal.
spec fn are_planks_respected(events: [Event], before: Day, after: Day) -> Bool {
  after.planks == before.planks
    and after.has_used_planks == (before.has_used_planks or after.planks.size > 0)
    and (every drop in after.water.in_canal { has_kept_sides(drop, before.water, after.planks) })
    and every event in events {
      if event is :entered(drop, _, _) | :evaporated(drop) {
        has_kept_sides(drop, before.water, after.planks)
      }
    }
}

spec fn has_kept_sides(drop: Drop, before: Water, planks: [Plank]) -> Bool {
  any earlier in before.in_canal {
    earlier.id == drop.id and are_on_same_sides(earlier, drop, planks)
  }
}

fn move_herd(
  edit water: Water,
  valley: Valley,
  gates: [Bool],
  planks: [Plank],
  paddle: Paddle,
  tick: Int,
) {
  claim every drop in water.in_canal { (old water).holds(drop.id) }
  claim every drop in water.in_canal { has_kept_sides(drop, old water, planks) }

  var open_plots = List<Plot>()
  for farm, plot in valley.plots {
    if gates[farm] { open_plots.push(plot) }
  }

  around = Surroundings { canal: valley.canal, open_plots, planks, paddle, tick }
  for index, shove in crowd.shoves(water.in_canal) {
    water.move(index, around.step(water.in_canal[index], shove))
  }
}

// Gives the drop that the sun has taken, if it's had light enough for one.
fn shine(edit water: Water, valley: Valley, edit sunlight: Int, edit rng: Rng) -> Drop? {
  claim every drop in water.in_canal { (old water).holds(drop.id) }

  sunlit = sunlit_drops(valley, water)
  sunlight += sunlit.size
  if sunlight < sunlight_per_drop { return none }
  index = try rng.choice(sunlit)
  sunlight -= sunlight_per_drop
  drop = water.in_canal[index]
  water.evaporate(index)
  drop
}

// The pools are shaded.
fn sunlit_drops(valley: Valley, water: Water) -> List<Size> {
  var indexes = List<Size>()
  for index, drop in water.in_canal {
    if not valley.canal.is_in_pool(drop.station, drop.position) { indexes.push(index) }
  }

  indexes
}

// The open gates take turns to let a drop in.
fn let_in(
  edit water: Water,
  edit feet_dry_at: List<Int>,
  valley: Valley,
  gates: [Bool],
  tick: Int,
) -> List<Event> {
  proved require gates.size == farm_count
  claim are_gains_right(result, gates, old water, water)
  claim are_entries_right(result, valley, old water, water)

  // It moves no drop within the canal, so none crosses a plank here.
  claim every drop in water.in_canal { (old water).holds_exactly(drop) }
  claim every event in result {
    event is :entered(drop, _, _) and (old water).holds_exactly(drop)
  }

  var events = List<Event>()
  for farm in 0..farm_count {
    invariant are_gains_right(events, gates, old water, water)
    invariant are_entries_right(events, valley, old water, water)
    invariant every later in farm..farm_count { entries(events, later) == 0 }
    invariant every drop in water.in_canal { (old water).holds_exactly(drop) }
    invariant every event in events {
      event is :entered(drop, _, _) and (old water).holds_exactly(drop)
    }

    if not gates[farm] or (tick + farm) % ticks_between_entries != 0 { continue }
    index = drop_at_gate(water, valley.plots[farm].gate) else continue
    events.push(:entered(water.in_canal[index], farm, water.in_fields[farm]))
    water.pour(index, farm)
    if water.in_fields[farm] % drops_between_slops == 0 { feet_dry_at[farm] = tick + ticks_to_dry }
  }

  events
}

fn gate_moves(before: [Bool], after: [Bool]) -> List<Event> {
  require before.size == farm_count and after.size == farm_count
  claim every event in result { event is :gate_moved(_) }
  claim every farm in 0..farm_count {
    result.has(:gate_moved(farm)) == (before[farm] != after[farm])
  }

  var events = List<Event>()
  for farm in 0..farm_count {
    if before[farm] != after[farm] { events.push(:gate_moved(farm)) }
  }

  events
}

fn drop_at_gate(water: Water, gate: Vector) -> Size? {
  water.in_canal.find_where(drop => drop.position.distance_to(gate) < gate_reach)
}

fn look_around(
  valley: Valley,
  water: Water,
  paddle: Paddle,
  feet_dry_at: [Int],
  tick: Int,
) -> Scene {
  Scene {
    drops_in_field: water.in_fields,
    has_wet_feet: feet_dry_at.map(dry_at => tick < dry_at),
    is_paddle_near: valley.plots.map(plot => {
      paddle.position is some(blade) and blade.distance_to(plot.gate) < paddle_sight
    }),
    is_water_near: valley.plots.map(plot => {
      water.in_canal.any(drop => (drop.station - plot.station).abs() < water_sight)
    }),
    is_sun_hidden: sky.is_sun_hidden(tick),
  }
}
