// The orders with which the herder wins each valley on the list. rules/search.tests finds them.
import ../rules/valley { Seed }
import ../rules/water { Farm }
import ./herder { Order }

fn block(farm: Farm, from: Int, to: Int) -> Order { Order { from, to, post: :in_gate(farm) } }
fn dam(farm: Farm, from: Int, to: Int) -> Order { Order { from, to, post: :below_gate(farm) } }

// What has been found so far. The rest of the list needs no orders. Any change to the drops' motion
// may spoil these.
pub fn winning_orders(seed: Seed) -> List<Order> {
  match seed {
    1 => [dam(2, 30, 45)]
    2 => [block(0, 0, 10), block(0, 25, 36), dam(0, 12, 16), dam(1, 34, 38), dam(2, 65, 84)]
    3 => [block(1, 16, 26), block(4, 89, 97)]
    4 => [block(0, 3, 11)]
    5 => [dam(1, 34, 47), dam(5, 73, 96), block(2, 35, 54), block(1, 14, 32), dam(0, 28, 34)]
    6 => [block(0, 0, 19), dam(1, 30, 37), block(4, 97, 120)]
    9 => [
      dam(0, 13, 29), dam(5, 132, 163), block(2, 61, 86), block(2, 47, 61), block(3, 86, 92),
      dam(2, 68, 74), dam(3, 48, 62), block(4, 72, 78), block(4, 62, 70),
    ]
    10 => [block(2, 30, 34), dam(0, 23, 41), dam(3, 87, 101)]
    11 => [
      block(1, 43, 47), block(5, 117, 123), dam(5, 136, 143), dam(2, 29, 38), dam(0, 14, 34),
      dam(3, 63, 83),
    ]
    12 => [
      dam(4, 53, 57), block(3, 35, 76), block(1, 21, 29), dam(3, 82, 104), dam(0, 21, 46),
      block(3, 95, 106),
    ]
    13 => [dam(4, 114, 118), dam(0, 16, 34), block(1, 48, 68), dam(0, 16, 28)]
    14 => [
      block(1, 28, 45), dam(0, 22, 32), dam(2, 64, 87), dam(0, 29, 41), block(0, 2, 11),
      block(3, 78, 100), dam(5, 103, 125),
    ]
    19 => [
      dam(5, 131, 141), block(2, 37, 52), block(2, 30, 39), block(1, 39, 59), dam(2, 34, 40),
      block(4, 97, 114),
    ]
    20 => [
      block(1, 31, 39), dam(3, 77, 98), dam(2, 37, 49), dam(4, 59, 69), dam(3, 68, 69),
      dam(5, 101, 116), dam(4, 70, 79), block(1, 47, 64), dam(4, 73, 98), dam(5, 74, 98),
    ]
    22 => [block(0, 2, 7), dam(3, 70, 82)]
    23 => [
      block(2, 32, 42), block(3, 50, 51), dam(5, 99, 124), dam(4, 106, 134), block(1, 18, 22),
      block(0, 5, 15), dam(3, 71, 92), block(3, 89, 93),
    ]
    25 => [block(1, 23, 28), dam(0, 17, 20), block(5, 65, 89), dam(0, 8, 26)]
    27 => [
      dam(1, 49, 69), block(0, 11, 12), dam(5, 89, 99), block(3, 79, 89), block(3, 78, 87),
      block(0, 19, 23), dam(0, 6, 29),
    ]
    28 => [
      dam(3, 44, 58), block(3, 63, 92), dam(1, 45, 69), block(5, 119, 137), block(4, 90, 106),
      block(0, 10, 24), block(5, 86, 104), block(4, 116, 117), block(0, 4, 7),
    ]
    33 => [
      block(3, 43, 48), block(5, 134, 153), block(4, 89, 105), block(2, 61, 79), dam(4, 91, 98),
      block(4, 115, 134), block(5, 65, 89), block(5, 137, 138),
    ]
    36 => [
      block(0, 0, 18), block(4, 102, 118), block(1, 23, 29), dam(0, 14, 23), dam(0, 27, 49),
      dam(0, 33, 41), block(2, 71, 75), block(2, 58, 63),
    ]
    38 => [dam(0, 6, 27), block(2, 65, 76), block(0, 11, 18)]
    39 => [
      block(3, 83, 119), block(3, 61, 83), dam(4, 115, 123), dam(4, 68, 76), dam(4, 82, 86),
      block(5, 133, 142), dam(5, 118, 121), block(0, 4, 24), dam(1, 18, 22),
    ]
    41 => [
      block(0, 20, 41), block(5, 127, 151), dam(2, 27, 39), dam(3, 79, 89), block(5, 134, 135),
      block(2, 61, 64),
    ]
    42 => [dam(2, 58, 82)]
    44 => [block(4, 106, 116), dam(0, 26, 31), block(5, 128, 143), dam(5, 91, 104), block(0, 4, 11)]
    47 => [
      block(3, 62, 79), block(2, 40, 49), dam(5, 138, 163), block(3, 77, 105), block(3, 67, 91),
      block(1, 27, 31), block(4, 74, 81),
    ]
    48 => [block(3, 79, 99), dam(2, 43, 48)]
    50 => [
      block(1, 15, 24), dam(4, 91, 104), block(3, 76, 86), block(2, 29, 33), dam(5, 87, 96),
      dam(0, 20, 23),
    ]
    else => []
  }
}
