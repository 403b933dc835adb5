// The accounts: where each of the seven hundred drops is.
import ./vector { Vector }

pub const drop_count = 700
pub const farm_count = 7

// Seven fair shares leave 210 drops for the sun, for bribes and for mistakes.
pub const fair_share = 70

// Farms are numbered down the canal, from the spring.
pub type Farm = Int where 0 <= it < farm_count
pub const last_farm: Farm = 6

pub data Drop {
  id: Int,
  position: Vector = Vector {},
  velocity: Vector = Vector {},
  // The nearest of the canal's stations, which says how far down the drop has come.
  station: Int = 0,
}

// The canal has no counter of its own. Its figure is the size of the very list that's drawn.
pub type Water {
  pub readonly in_canal: List<Drop>,
  pub readonly in_fields: List<Size>,
  pub readonly lost_to_sun: Size,
}
  claim @in_fields.size == farm_count
  claim @in_canal.size + @in_fields.sum() + @lost_to_sun == 700
  // No drop is in the canal twice.
  claim every i, one in @in_canal {
    every j, other in @in_canal { i == j or one.id != other.id }
  }

pub spec fn Water.holds(self, id: Int) -> Bool {
  any drop in @in_canal { drop.id == id }
}

// Whether the drop is in the canal, and at that very place.
pub spec fn Water.holds_exactly(self, drop: Drop) -> Bool {
  any other in @in_canal { identical(other, drop) }
}

pub fn Water.new(make_drop: fn(Int) -> Drop) -> Water {
  claim result.in_canal.size == 700

  Water {
    in_canal: List.filled_by(drop_count, id => Drop { ..make_drop(id), id }),
    in_fields: List.filled(farm_count, 0),
    lost_to_sun: 0,
  }
}

// Moves a drop within the canal.
pub fn Water.move(edit self, index: Size, drop: Drop) {
  require index < @in_canal.size
  proved require drop.id == @in_canal[index].id
  claim identical(@in_canal[index], drop)
  claim @in_fields == old @in_fields and @lost_to_sun == old @lost_to_sun

  @in_canal[index] = drop
}

// Takes a drop out of the canal, and gives it to one field.
pub fn Water.pour(edit self, index: Size, farm: Farm) {
  require index < @in_canal.size
  claim not @holds((old @in_canal)[index].id)
  claim every drop in @in_canal { (old self).holds_exactly(drop) }
  claim @in_fields[farm] == old @in_fields[farm] + 1
  claim every other in 0..farm_count {
    other == farm or @in_fields[other] == (old @in_fields)[other]
  }

  claim @lost_to_sun == old @lost_to_sun

  _ = @in_canal.swap_remove(index)
  @in_fields[farm] += 1
}

// Takes a drop out of the canal, and gives it to the sun.
pub fn Water.evaporate(edit self, index: Size) {
  require index < @in_canal.size
  claim not @holds((old @in_canal)[index].id)
  claim every drop in @in_canal { (old self).holds_exactly(drop) }
  claim @lost_to_sun == old @lost_to_sun + 1 and @in_fields == old @in_fields

  _ = @in_canal.swap_remove(index)
  @lost_to_sun += 1
}
