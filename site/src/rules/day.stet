// One day in a valley, from sunrise to the harvest. Nothing else can move water or a gate.
import random { Rng }

import ./crowd
import ./habits { Scene, are_kept, gates_for }
import ./herd { Surroundings }
import ./paddle { Paddle }
import ./sky { day_ticks, ticks_a_second }
import ./valley { Valley }
import ./vector { Vector }
import ./water { Drop, Farm, Water, farm_count }

const gate_reach = 15.0
const ticks_between_entries = 4
const paddle_sight = 150.0
const water_sight = 40  // In stations.

// Every twentieth drop slops over a farmer's feet, which then take a while to dry.
const drops_between_slops = 20
const ticks_to_dry = 5 * ticks_a_second

// The sun takes one drop for every ten minutes that drops spend in its light, all told.
const sunlight_per_drop = 600 * ticks_a_second

pub type Day {
  pub readonly valley: Valley,
  pub readonly water: Water,
  pub readonly paddle: Paddle = Paddle {},
  pub readonly tick: Int = 0,
  pub readonly scene: Scene,
  pub readonly gates: List<Bool>,
  feet_dry_at: List<Int>,
  sunlight: Int = 0,
  rng: Rng,
}
  // Farmers never break their habits, and the beans that they go by are the real ones.
  claim are_kept(@valley.habits, @scene, @gates)
  claim @scene.drops_in_field == @water.in_fields

// What happened in a tick, for the picture and the sound. A field's strokes are numbered from 0.
pub type Event =
  | entered(drop: Drop, farm: Farm, stroke: Int)
  | evaporated(drop: Drop)
  | gate_moved(farm: Farm)

pub fn Day.new(take valley: Valley) -> Day {
  water = Water(id => herd.drop_in_pond(valley.canal, id))
  feet_dry_at = List.filled(farm_count, 0)
  scene = look_around(valley, water, Paddle {}, feet_dry_at, 0)
  gates = gates_for(valley.habits, scene)
  Day { rng: random.new(valley.seed), valley, water, scene, gates, feet_dry_at }
}

pub fn Day.is_over(self) -> Bool { @tick >= day_ticks or @water.in_canal.is_empty() }

pub fn Day.slap(edit self, at: Vector) -> Bool { @paddle.slap(at) }

// Moves the day on by a tick, with the paddle wherever the player holds it.
pub fn Day.advance(edit self, hand: Vector?) -> List<Event> {
  // No drop gets through a shut gate, and neither a field nor the sun gives one back.
  claim every farm in 0..farm_count {
    (old @gates)[farm] or @water.in_fields[farm] == (old @water).in_fields[farm]
  }

  claim every farm in 0..farm_count { @water.in_fields[farm] >= (old @water).in_fields[farm] }
  claim @water.lost_to_sun >= old @water.lost_to_sun

  var events = List<Event>()
  @tick += 1
  @paddle.move_to(hand)
  @move_herd()
  @shine(edit events)
  @work_gates(edit events)
  events
}

fn Day.move_herd(edit self) {
  var open_plots = List<valley.Plot>()
  for farm, plot in @valley.plots {
    if @gates[farm] { open_plots.push(plot) }
  }

  around = Surroundings { canal: @valley.canal, open_plots, paddle: @paddle, tick: @tick }
  for index, shove in crowd.shoves(@water.in_canal) {
    @water.move(index, around.step(@water.in_canal[index], shove))
  }
}

fn Day.shine(edit self, edit events: List<Event>) {
  if sky.is_sun_hidden(@tick) { return }
  sunlit = sunlit_drops(@valley, @water)
  @sunlight += sunlit.size
  if @sunlight < sunlight_per_drop { return }
  index = @rng.choice(sunlit) else return
  @sunlight -= sunlight_per_drop
  events.push(:evaporated(@water.in_canal[index]))
  @water.evaporate(index)
}

// The pools are shaded.
fn sunlit_drops(valley: Valley, water: Water) -> List<Size> {
  var indexes = List<Size>()
  for index, drop in water.in_canal {
    if not valley.canal.is_in_pool(drop.station, drop.position) { indexes.push(index) }
  }

  indexes
}

// The open gates let drops in, and the farmers then answer what they see.
fn Day.work_gates(edit self, edit events: List<Event>) {
  for farm in 0..farm_count {
    if not @gates[farm] or (@tick + farm) % ticks_between_entries != 0 { continue }
    index = drop_at_gate(@water, @valley.plots[farm].gate) else continue
    events.push(:entered(@water.in_canal[index], farm, @water.in_fields[farm]))
    @water.pour(index, farm)
    if @water.in_fields[farm] % drops_between_slops == 0 {
      @feet_dry_at[farm] = @tick + ticks_to_dry
    }
  }

  scene = look_around(@valley, @water, @paddle, @feet_dry_at, @tick)
  gates = gates_for(@valley.habits, scene)
  for farm in 0..farm_count {
    if gates[farm] != @gates[farm] { events.push(:gate_moved(farm)) }
  }

  @scene = scene
  @gates = gates
}

fn drop_at_gate(water: Water, gate: Vector) -> Size? {
  water.in_canal.find_where(drop => drop.position.distance_to(gate) < gate_reach)
}

fn look_around(
  valley: Valley,
  water: Water,
  paddle: Paddle,
  feet_dry_at: [Int],
  tick: Int,
) -> Scene {
  Scene {
    drops_in_field: water.in_fields,
    has_wet_feet: feet_dry_at.map(dry_at => tick < dry_at),
    is_paddle_near: valley.plots.map(plot => {
      paddle.position is some(blade) and blade.distance_to(plot.gate) < paddle_sight
    }),
    is_water_near: valley.plots.map(plot => {
      water.in_canal.any(drop => (drop.station - plot.station).abs() < water_sight)
    }),
    is_sun_hidden: sky.is_sun_hidden(tick),
  }
}
