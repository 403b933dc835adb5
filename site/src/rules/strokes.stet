// Which stroke of its field each drop colors in. A fair share colors the field exactly once, a row
// for each leaf of its beans. Any more drops go over it again, coat after coat.
import ./habits { drops_per_leaf }
import ./water { fair_share }

pub const columns = drops_per_leaf
pub const rows = fair_share / columns

pub data Slot { coat: Int, row: Int, column: Int }

pub fn slot_of(stroke: Size) -> Slot {
  claim 0 <= result.row < 7 and 0 <= result.column < 10
  claim (result.coat == 0) == (stroke < 70)

  Slot { coat: stroke / fair_share, row: stroke % fair_share / columns, column: stroke % columns }
}

pub proof fn no_two_drops_share_a_stroke(one: Size, other: Size) {
  claim (slot_of(one) == slot_of(other)) == (one == other)
}
