// Looks for orders with which the tests' herder wins a valley. It changes one order at a time, and
// keeps the change unless the day goes much worse.
import random { Rng }

import ./day { Day }
import ./herder { Order, herd_all_day }
import ./valley { Seed, Valley }
import ./water { Farm }

fn block(farm: Farm, from: Int, to: Int) -> Order { Order { from, to, post: :in_gate(farm) } }
fn dam(farm: Farm, from: Int, to: Int) -> Order { Order { from, to, post: :below_gate(farm) } }

// What has been found so far. Any change to the drops' motion may spoil these.
pub fn winning_orders(seed: Seed) -> List<Order> {
  match seed {
    1 => [dam(2, 30, 45)]
    2 => [block(0, 0, 10), block(0, 25, 36), dam(0, 12, 16), dam(1, 34, 38), dam(2, 65, 84)]
    3 => [block(1, 16, 26), block(4, 89, 97)]
    4 => [block(0, 3, 11)]
    5 => [dam(1, 34, 47), dam(5, 73, 96), block(2, 35, 54), block(1, 14, 32), dam(0, 28, 34)]
    6 => [block(0, 0, 19), dam(1, 30, 37), block(4, 97, 120)]
    9 => [
      dam(0, 13, 29), dam(5, 132, 163), block(2, 61, 86), block(2, 47, 61), block(3, 86, 92),
      dam(2, 68, 74), dam(3, 48, 62), block(4, 72, 78), block(4, 62, 70),
    ]
    else => []
  }
}

// To mend spoiled orders, set this to 600, and run
//     stet test --optimized site/src/rules/search.tests --only mending
// It fails with a valley's new orders, to write above. Set it back to 0 once it passes. From
// nothing, valley 9 takes some 2,000 tries.
const mending_tries = 0

test "the winning orders need no mending" {
  set_time_limit(30m)
  seed: Seed = each(1..=9)
  expect find_orders(seed, winning_orders(seed), mending_tries) == winning_orders(seed)
}

test "from nothing, the search wins a valley that the herder loses without orders" {
  set_time_limit(10m)
  expect find_orders(4, [], 0) is none
  expect find_orders(4, [], 100) is some(orders) and shortfall(4, orders) == 0
}

// Each try plays a whole day, which takes a second or two.
fn find_orders(seed: Seed, start: [Order], tries: Int) -> List<Order>? {
  var rng = random.new(seed)
  var kept: List<Order> = start, kept_short = shortfall(seed, start)
  for _ in 0..tries {
    if kept_short == 0 { break }
    orders = varied(kept, edit rng)
    short = shortfall(seed, orders)

    // A day is chaotic, so without some slack the search would stick at its first lucky one.
    if short <= kept_short + rng.below(8) { (kept, kept_short) = (orders, short) }
  }

  if kept_short == 0 { kept } else { none }
}

// How many drops the fields are short of their fair shares, at the day's end.
fn shortfall(seed: Seed, orders: [Order]) -> Int {
  var today = Day(Valley(seed))
  herd_all_day(edit today, orders)
  today.water.in_fields.sum(share => max(70 - share, 0))
}

fn varied(take orders: List<Order>, edit rng: Rng) -> List<Order> {
  if rng.below(10) >= orders.size { return orders + [any_order(edit rng)] }
  index = rng.below(orders.size)
  if rng.chance(0.25) {
    _ = orders.remove(index)
  } else {
    edit order = orders[index]
    order.from = max(order.from + rng.between(-5, 5), 0)
    order.to = max(order.to + rng.between(-5, 5), order.from + 1)
  }

  orders
}

// The herd takes at least twelve seconds from one farm to the next.
fn any_order(edit rng: Rng) -> Order {
  farm: Farm = rng.below(6)
  from = farm * 12 + rng.below(30 + farm * 10)
  Order {
    from,
    to: from + rng.between(3, 25),
    post: if rng.chance(0.5) { :in_gate(farm) } else { :below_gate(farm) },
  }
}
