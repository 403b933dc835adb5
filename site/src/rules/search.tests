// Looks for orders with which the tests' herder wins a valley. It changes one order at a time, and
// keeps the change unless the day goes much worse.
import random { Rng }

import ../helpers/days { is_won, left_alone }
import ../helpers/herder { Order, herd_all_day }
import ../helpers/orders { winning_orders }
import ./day { Day }
import ./valley { Seed, Valley }
import ./water { Farm }
import ./winnable { winnable }

// README.md says what to set these to, to make the list again.
const last_searched = 9
const search_tries = 0

test "searching again changes neither the list nor its orders" {
  set_time_limit(10h)
  seeds = List.filled_by(last_searched, index => Seed(index + 1))
  changes = seeds.filter_map(seed => change_for(seed))
  for change in changes { Log.line("{change}") }
  expect changes.size == 0
}

// What to write in helpers/orders.tests and in winnable.stet, if the search doesn't end where it
// did before.
fn change_for(seed: Seed) -> Text? {
  found = if is_won(left_alone(seed)) {
    none
  } else {
    find_orders(seed, winning_orders(seed), search_tries)
  }

  orders = found else return if winnable.has(seed) { "Take {seed} off the list." } else { none }
  if winnable.has(seed) and orders == winning_orders(seed) { return none }
  written = orders.map(order => match order.post {
    :in_gate(farm) => "block({farm}, {order.from}, {order.to})"
    :below_gate(farm) => "dam({farm}, {order.from}, {order.to})"
  })

  "List {seed}, with {seed} => [{written.join(", ")}]"
}

test "from nothing, the search wins a valley that the herder loses without orders" {
  set_time_limit(10m)
  expect find_orders(4, [], 0) is none
  expect find_orders(4, [], 100) is some(orders) and shortfall(4, orders) == 0
}

// Each try plays a whole day, which takes a second or two.
fn find_orders(seed: Seed, start: [Order], tries: Int) -> List<Order>? {
  var rng = random.new(seed)
  var kept: List<Order> = start, kept_short = shortfall(seed, start)
  for _ in 0..tries {
    if kept_short == 0 { break }
    orders = varied(kept, edit rng)
    short = shortfall(seed, orders)

    // A day is chaotic, so without some slack the search would stick at its first lucky one.
    if short <= kept_short + rng.below(8) { (kept, kept_short) = (orders, short) }
  }

  if kept_short == 0 { kept } else { none }
}

// How many drops the fields are short of their fair shares, at the day's end.
fn shortfall(seed: Seed, orders: [Order]) -> Int {
  var today = Day(Valley(seed))
  herd_all_day(edit today, orders)
  today.water.in_fields.sum(share => max(70 - share, 0))
}

fn varied(take orders: List<Order>, edit rng: Rng) -> List<Order> {
  if rng.below(10) >= orders.size { return orders + [any_order(edit rng)] }
  index = rng.below(orders.size)
  if rng.chance(0.25) {
    _ = orders.remove(index)
  } else {
    edit order = orders[index]
    order.from = max(order.from + rng.between(-5, 5), 0)
    order.to = max(order.to + rng.between(-5, 5), order.from + 1)
  }

  orders
}

// The herd takes at least twelve seconds from one farm to the next.
fn any_order(edit rng: Rng) -> Order {
  farm: Farm = rng.below(6)
  from = farm * 12 + rng.below(30 + farm * 10)
  Order {
    from,
    to: from + rng.between(3, 25),
    post: if rng.chance(0.5) { :in_gate(farm) } else { :below_gate(farm) },
  }
}
