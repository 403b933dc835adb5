// A player for the tests, who knows the habits and has one paddle, which it moves at a human pace.
import ../rules/day { Day }
import ../rules/habits { Habit }
import ../rules/vector { Vector }
import ../rules/water { Farm }

// The proud farmer's neighbor needs an extra leaf, and so does whoever that one waits for.
pub fn drops_needed(village: [Habit], farm: Farm) -> Int {
  var farmer: Int = village.find_where(habit => habit is :proud(_)) else return 70
  loop {
    farmer = match village[farmer].focus() {
      :beans_of(neighbor) => neighbor
      :upstream_gate if village[farmer] == :copycat => farmer - 1
      else => return 70
    }

    if farmer == farm { return 80 }
  }
}

// Between two seconds of the day, the herder stands in a gate, or dams the canal just below one.
pub data Order { from: Int, to: Int, post: Post }
pub type Post = in_gate(Farm) | below_gate(Farm)

// Follows the orders, and its own judgment when there are none.
pub fn herd_all_day(edit today: Day, orders: [Order]) {
  var hand = Vector {}
  while not today.is_over() {
    hand += (aim_of(today, orders) - hand).limited_to(30.0)
    _ = today.advance(hand)
  }
}

pub fn aim_of(today: Day, orders: [Order]) -> Vector {
  ordered_post(today, orders) else guard(today) else hold_back(today) else sweep_on(today)
}

fn ordered_post(today: Day, orders: [Order]) -> Vector? {
  order = try orders.last_where(it => it.from <= today.tick / 30 < it.to)
  match order.post {
    :in_gate(farm) => today.valley.plots[farm].gate + Vector { y: -14.0 }
    :below_gate(farm) => today.valley.canal.stations[today.valley.plots[farm].station + 16].center
  }
}

fn thirst(today: Day, farm: Farm) -> Int {
  max(0, drops_needed(today.valley.habits, farm) - today.water.in_fields[farm])
}

// Stands in the busiest open gate whose field has had enough.
fn guard(today: Day) -> Vector? {
  var busiest: Vector? = none, most = 2
  for farm, plot in today.valley.plots[..6] {
    if thirst(today, farm) > 0 { continue }
    if not today.gates[farm] and today.valley.habits[farm] != :sneaky { continue }
    near = today.water.in_canal.count(drop => drop.position.distance_to(plot.gate) < 70.0)
    if near > most { (busiest, most) = (plot.gate + Vector { y: -14.0 }, near) }
  }

  busiest
}

// Sweeps drops back to the first thirsty farm that would otherwise be left without enough.
fn hold_back(today: Day) -> Vector? {
  var wanted = 0
  for farm, plot in today.valley.plots[..6] {
    if thirst(today, farm) == 0 { continue }
    wanted += thirst(today, farm)
    stations = today.water.in_canal.map(drop => drop.station).sorted()
    furthest = try stations.get(wanted + 25)
    if furthest < plot.station { continue }
    from = min(max(furthest + 8, plot.station + 22), today.valley.canal.stations.size - 1)
    return today.valley.canal.stations[from].center
  }

  none
}

// Gets behind the stragglers.
fn sweep_on(today: Day) -> Vector {
  last = today.water.in_canal.min_by(drop => drop.station) else return Vector {}
  if last.station < 130 and today.tick < 1800 { return Vector {} }
  station = today.valley.canal.stations[last.station]
  way = today.valley.canal.stations[
    min(last.station + 8, today.valley.canal.stations.size - 1)
  ].center - last.position
  last.position - (way + station.downstream).with_length(22.0)
}
