// The harvest picture: the neighbors in a row at sunset, with their beans and their fields.
import browser

import ../rules/neighbors { Neighbor, neighbor_at }
import ../rules/valley { Seed, height, width }
import ../rules/vector { Vector, xy }
import ../rules/verdict { count_fair, is_won_by_paddle, paddle_praise, verdict_on }
import ../rules/water { Drop, Farm, Water, fair_share, farm_count }
import ./crayon { Crayon, drop_blue, grain, ink, jitter, paper, wobble, wood }
import ./drops { Stamps }
import ./farmer { Stance, draw_farmer, mood_for }
import ./fields { Patch, draw_beans }
import ./lettering { write }
import ./scenery { draw_ground, shade_in, shallow_blue }
import ./weather { draw_sun }

const ground_y = 560.0
const scale = 2.0

pub fn paint_harvest(canvas: HTMLCanvasElement, water: Water, seed: Seed, has_used_planks: Bool) {
  // Each drop in the canal is drawn once.
  claim every drop in water.in_canal { Stamps.stamp(id: drop.id) called }
  claim Stamps.stamp.calls.size == water.in_canal.size

  sheet = crayon.on_canvas(canvas, width, height, scale)
  draw_sunset(sheet, water.lost_to_sun)
  draw_bunting(sheet, water.in_fields)
  write(sheet, verdict_on(water.in_fields).headline, xy(560.0, 102.0), 44.0, color: "#b3341f")
  write(
    sheet,
    "Valley {seed}, fair shares for {count_fair(water.in_fields)} of 7",
    xy(560.0, 156.0),
    19.0,
  )
  if is_won_by_paddle(water.in_fields, has_used_planks) {
    write(sheet, paddle_praise, xy(560.0, 208.0), 26.0, color: drop_blue)
  }

  for farm in 0..farm_count { draw_neighbor(sheet, water.in_fields, farm) }
  draw_leftovers(sheet, water.in_canal)
  accounts = "{water.in_fields.sum()} in the fields, {water.in_canal.size} in the canal, {water.lost_to_sun} to the sun"
  write(sheet, accounts, xy(width / 2.0, 836.0), 17.0, color: drop_blue)
  sheet.pen.draw_image(grain(width, height, scale), 0, 0, width, height)
}

fn middle_of(farm: Farm) -> F64 { 97.0 + 181.0 * F64(farm) }
pub fn patch_of(farm: Farm) -> Patch { Patch.level(xy(middle_of(farm), ground_y + 116.0)) }

fn draw_sunset(sheet: Crayon, drops_taken: Size) {
  sheet.pen.fill_style = paper
  sheet.pen.fill_rect(0, 0, width, height)
  shade_in(sheet, ground_y, "rgb(255 205 80 / 0.24)")
  shade_in(sheet, 300.0, "rgb(255 150 100 / 0.16)")
  shade_in(sheet, 100.0, "rgb(225 120 180 / 0.14)")
  sheet.at(xy(1160.0, 135.0), () => draw_sun(sheet, drops_taken, 0.0), scale: 1.4)
  draw_ground(sheet, wavy_edge(ground_y - 45.0, 12.0), 0.24)
}

fn wavy_edge(y: F64, rise: F64) -> List<Vector> {
  List.filled_by(
    67,
    step => xy(F64(step - 1) * 20.0, y + rise * (F64(step) * 0.2).sin() + wobble(step)),
  )
}

// Each neighbor's flags are colored in only if they had a fair share.
fn draw_bunting(sheet: Crayon, shares: [Size]) {
  cord = List.filled_by(
    29,
    knot => xy(F64(knot) * width / 28.0, 4.0 + 22.0 * (F64(knot) * 0.2244).sin().abs()),
  )
  for flag in 0..28 {
    farm = flag % farm_count
    tip = cord[flag].toward(cord[flag + 1], 0.5) + xy(0.0, 32.0) + jitter(flag) * 3.0
    sheet.shape(
      [cord[flag], cord[flag + 1], tip],
      if shares[farm] >= fair_share { neighbor_at(farm).color } else { paper },
    )
  }
}

fn draw_neighbor(sheet: Crayon, shares: [Size], farm: Farm) {
  (who, drops, x) = (neighbor_at(farm), shares[farm], middle_of(farm))
  sheet.at(
    xy(x - 38.0, ground_y),
    () => draw_farmer(sheet, who, stance_of(shares, farm)),
    scale: 1.55,
  )

  // The beans go in front, so that no hat or hand hides a leaf.
  sheet.at(
    xy(x + 42.0, ground_y),
    () => draw_beans(sheet, drops, who.color, F64(farm)),
    scale: 2.25,
  )
  sheet.at(xy(x + 34.0, ground_y + 6.0), () => draw_basket(sheet, who, drops))
  patch_of(farm).draw_soil(sheet)
  patch_of(farm).draw_strokes(sheet, drops, who.color)
  write(sheet, "{who.title} {drops}", xy(x, ground_y + 143.0), 19.0)
  write(sheet, who.crop, xy(x, ground_y + 169.0), 11.5)
}

// Those who went short are still peeking at the tallest beans.
fn stance_of(shares: [Size], farm: Farm) -> Stance {
  mood = mood_for(shares[farm])
  if shares[farm] >= fair_share {
    return Stance { look: Vector {}, hands: [xy(-30.0, -66.0), xy(30.0, -66.0)], mood }
  }

  tallest = shares.find_where(share => share == shares.max()) else panic("there are seven shares")
  Stance {
    look: xy(F64(tallest - farm).sign() * 0.9, -0.4),
    hands: [xy(-21.0, -28.0), xy(21.0, -28.0)],
    mood,
  }
}

fn draw_basket(sheet: Crayon, who: Neighbor, drops: Size) {
  for pod in 0..min(drops, fair_share) / 5 {
    middle = xy(wobble(pod) * (20.0 - F64(pod)), -27.0 - F64(pod))
    half = xy(8.0, wobble(pod + 30) * 6.0)
    sheet.line([middle - half, middle + half], ink, 8.0)
    sheet.line([middle - half, middle + half], who.color, 5.6)
  }

  sheet.shape([xy(-29.0, -26.0), xy(29.0, -26.0), xy(22.0, 0.0), xy(-22.0, 0.0)], "#e0a458")
  sheet.line(
    List.filled_by(9, i => xy(F64(i) * 5.0 - 20.0, if i % 2 == 0 { -23.0 } else { -3.0 })),
    wood,
    2.2,
  )
}

// The drops that were left in the canal sleep in a row along the bottom.
pub fn bed_of(index: Size, count: Size) -> Vector {
  xy(15.0 + (width - 30.0) * (F64(index) + 0.5) / F64(count), 786.0 + 17.0 * wobble(index))
}

fn draw_leftovers(sheet: Crayon, leftovers: [Drop]) {
  sheet.shape(
    wavy_edge(752.0, 4.0) + wavy_edge(810.0, 4.0).reversed(),
    shallow_blue,
    outline: wood,
    width: 3.2,
  )
  stamps = Stamps()
  for i, drop in leftovers {
    stamps.stamp(sheet, drop.id, :asleep, bed_of(i, leftovers.size))
  }
}
