// Looks for orders with which the tests' herder wins a valley. It changes one order at a time, and
// keeps the change unless the day goes much worse.
import random { Rng }

import ./day { Day }
import ./herder { Order, herd_all_day }
import ./valley { Seed, Valley }
import ./water { Farm }
import ./winnable { winnable }

fn block(farm: Farm, from: Int, to: Int) -> Order { Order { from, to, post: :in_gate(farm) } }
fn dam(farm: Farm, from: Int, to: Int) -> Order { Order { from, to, post: :below_gate(farm) } }

// What has been found so far. The rest of the list needs no orders. Any change to the drops' motion
// may spoil these.
pub fn winning_orders(seed: Seed) -> List<Order> {
  match seed {
    1 => [dam(2, 30, 45)]
    2 => [block(0, 0, 10), block(0, 25, 36), dam(0, 12, 16), dam(1, 34, 38), dam(2, 65, 84)]
    3 => [block(1, 16, 26), block(4, 89, 97)]
    4 => [block(0, 3, 11)]
    5 => [dam(1, 34, 47), dam(5, 73, 96), block(2, 35, 54), block(1, 14, 32), dam(0, 28, 34)]
    6 => [block(0, 0, 19), dam(1, 30, 37), block(4, 97, 120)]
    9 => [
      dam(0, 13, 29), dam(5, 132, 163), block(2, 61, 86), block(2, 47, 61), block(3, 86, 92),
      dam(2, 68, 74), dam(3, 48, 62), block(4, 72, 78), block(4, 62, 70),
    ]
    10 => [block(2, 30, 34), dam(0, 23, 41), dam(3, 87, 101)]
    11 => [
      block(1, 43, 47), block(5, 117, 123), dam(5, 136, 143), dam(2, 29, 38), dam(0, 14, 34),
      dam(3, 63, 83),
    ]
    12 => [
      dam(4, 53, 57), block(3, 35, 76), block(1, 21, 29), dam(3, 82, 104), dam(0, 21, 46),
      block(3, 95, 106),
    ]
    13 => [dam(4, 114, 118), dam(0, 16, 34), block(1, 48, 68), dam(0, 16, 28)]
    14 => [
      block(1, 28, 45), dam(0, 22, 32), dam(2, 64, 87), dam(0, 29, 41), block(0, 2, 11),
      block(3, 78, 100), dam(5, 103, 125),
    ]
    19 => [
      dam(5, 131, 141), block(2, 37, 52), block(2, 30, 39), block(1, 39, 59), dam(2, 34, 40),
      block(4, 97, 114),
    ]
    20 => [
      block(1, 31, 39), dam(3, 77, 98), dam(2, 37, 49), dam(4, 59, 69), dam(3, 68, 69),
      dam(5, 101, 116), dam(4, 70, 79), block(1, 47, 64), dam(4, 73, 98), dam(5, 74, 98),
    ]
    22 => [block(0, 2, 7), dam(3, 70, 82)]
    23 => [
      block(2, 32, 42), block(3, 50, 51), dam(5, 99, 124), dam(4, 106, 134), block(1, 18, 22),
      block(0, 5, 15), dam(3, 71, 92), block(3, 89, 93),
    ]
    25 => [block(1, 23, 28), dam(0, 17, 20), block(5, 65, 89), dam(0, 8, 26)]
    27 => [
      dam(1, 49, 69), block(0, 11, 12), dam(5, 89, 99), block(3, 79, 89), block(3, 78, 87),
      block(0, 19, 23), dam(0, 6, 29),
    ]
    28 => [
      dam(3, 44, 58), block(3, 63, 92), dam(1, 45, 69), block(5, 119, 137), block(4, 90, 106),
      block(0, 10, 24), block(5, 86, 104), block(4, 116, 117), block(0, 4, 7),
    ]
    33 => [
      block(3, 43, 48), block(5, 134, 153), block(4, 89, 105), block(2, 61, 79), dam(4, 91, 98),
      block(4, 115, 134), block(5, 65, 89), block(5, 137, 138),
    ]
    36 => [
      block(0, 0, 18), block(4, 102, 118), block(1, 23, 29), dam(0, 14, 23), dam(0, 27, 49),
      dam(0, 33, 41), block(2, 71, 75), block(2, 58, 63),
    ]
    38 => [dam(0, 6, 27), block(2, 65, 76), block(0, 11, 18)]
    39 => [
      block(3, 83, 119), block(3, 61, 83), dam(4, 115, 123), dam(4, 68, 76), dam(4, 82, 86),
      block(5, 133, 142), dam(5, 118, 121), block(0, 4, 24), dam(1, 18, 22),
    ]
    41 => [
      block(0, 20, 41), block(5, 127, 151), dam(2, 27, 39), dam(3, 79, 89), block(5, 134, 135),
      block(2, 61, 64),
    ]
    42 => [dam(2, 58, 82)]
    44 => [block(4, 106, 116), dam(0, 26, 31), block(5, 128, 143), dam(5, 91, 104), block(0, 4, 11)]
    47 => [
      block(3, 62, 79), block(2, 40, 49), dam(5, 138, 163), block(3, 77, 105), block(3, 67, 91),
      block(1, 27, 31), block(4, 74, 81),
    ]
    48 => [block(3, 79, 99), dam(2, 43, 48)]
    50 => [
      block(1, 15, 24), dam(4, 91, 104), block(3, 76, 86), block(2, 29, 33), dam(5, 87, 96),
      dam(0, 20, 23),
    ]
    else => []
  }
}

// README.md says what to set these to, to make the list again.
const last_searched = 9
const search_tries = 0

test "searching again changes neither the list nor its orders" {
  set_time_limit(10h)
  seeds = List.filled_by(last_searched, index => Seed(index + 1))
  changes = seeds.filter_map(seed => change_for(seed))
  for change in changes { Log.line("{change}") }
  expect changes.size == 0
}

// What to write above and in winnable.stet, if the search doesn't end where it did before.
fn change_for(seed: Seed) -> Text? {
  found = if is_won_alone(seed) {
    none
  } else {
    find_orders(seed, winning_orders(seed), search_tries)
  }

  orders = found else return if winnable.has(seed) { "Take {seed} off the list." } else { none }
  if winnable.has(seed) and orders == winning_orders(seed) { return none }
  written = orders.map(order => match order.post {
    :in_gate(farm) => "block({farm}, {order.from}, {order.to})"
    :below_gate(farm) => "dam({farm}, {order.from}, {order.to})"
  })

  "List {seed}, with {seed} => [{written.join(", ")}]"
}

fn is_won_alone(seed: Seed) -> Bool {
  var today = Day(Valley(seed))
  while not today.is_over() { _ = today.advance(none) }
  today.water.in_fields.all(share => share >= 70)
}

test "from nothing, the search wins a valley that the herder loses without orders" {
  set_time_limit(10m)
  expect find_orders(4, [], 0) is none
  expect find_orders(4, [], 100) is some(orders) and shortfall(4, orders) == 0
}

// Each try plays a whole day, which takes a second or two.
fn find_orders(seed: Seed, start: [Order], tries: Int) -> List<Order>? {
  var rng = random.new(seed)
  var kept: List<Order> = start, kept_short = shortfall(seed, start)
  for _ in 0..tries {
    if kept_short == 0 { break }
    orders = varied(kept, edit rng)
    short = shortfall(seed, orders)

    // A day is chaotic, so without some slack the search would stick at its first lucky one.
    if short <= kept_short + rng.below(8) { (kept, kept_short) = (orders, short) }
  }

  if kept_short == 0 { kept } else { none }
}

// How many drops the fields are short of their fair shares, at the day's end.
fn shortfall(seed: Seed, orders: [Order]) -> Int {
  var today = Day(Valley(seed))
  herd_all_day(edit today, orders)
  today.water.in_fields.sum(share => max(70 - share, 0))
}

fn varied(take orders: List<Order>, edit rng: Rng) -> List<Order> {
  if rng.below(10) >= orders.size { return orders + [any_order(edit rng)] }
  index = rng.below(orders.size)
  if rng.chance(0.25) {
    _ = orders.remove(index)
  } else {
    edit order = orders[index]
    order.from = max(order.from + rng.between(-5, 5), 0)
    order.to = max(order.to + rng.between(-5, 5), order.from + 1)
  }

  orders
}

// The herd takes at least twelve seconds from one farm to the next.
fn any_order(edit rng: Rng) -> Order {
  farm: Farm = rng.below(6)
  from = farm * 12 + rng.below(30 + farm * 10)
  Order {
    from,
    to: from + rng.between(3, 25),
    post: if rng.chance(0.5) { :in_gate(farm) } else { :below_gate(farm) },
  }
}
