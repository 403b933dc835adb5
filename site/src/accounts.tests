// The picture doubles as the accounts.
import test_tabs { BrowserTab, wait }

import ./helpers/colors { color_at, shows }
import ./helpers/reading { coats_seen, flecks_seen, read_line }
import ./helpers/sitting { Sitting }
import ./helpers/tabs { click_and_agree }
import ./picture/crayon { drop_blue, ink }
import ./picture/fields { Patch }
import ./picture/harvest_picture { patch_of }
import ./picture/weather { caption_center, sun_position }
import ./rules/neighbors { neighbor_at }
import ./rules/vector { Vector, xy }

with test_tabs

const subtitle = xy(560.0, 156.0)

// By now Bram is on his fifth coat, Priya has nothing, and the rest are in between.
fn flooded_valley() -> Sitting {
  var sitting = Sitting(2)
  sitting.play_seconds(142)
  shares = sitting.today.water.in_fields
  expect shares[3] > 280 and shares[2] == 0
  sitting
}

// Deals the drops round the seventy cells, like cards.
fn coats_for(drops: Size) -> List<Int> {
  var coats = List.filled(70, 0)
  for drop in 0..drops { coats[drop % 70] += 1 }
  coats
}

// A dot of a sight line may hide a stroke, but has marched on half a second later.
fn coats_behind_dots(tab: BrowserTab, patch: Patch, crop: Str) -> List<Int> {
  first = coats_seen(tab, patch, crop)
  wait(500ms)
  second = coats_seen(tab, patch, crop)
  List.filled_by(70, cell => max(first[cell], second[cell]))
}

fn expect_figures(tab: BrowserTab, line: Str, center: Vector, size: F64, color: Str = ink) {
  wording = line.bytes.map(letter => if letter.is_digit() { '#' } else { letter }).utf8_lossy()
  expect read_line(tab, wording, center, size, color) == line
}

test "the valley's picture has the accounts, however deep the flood" {
  set_time_limit(5m)
  sitting = flooded_valley()
  (tab, valley, water) = (sitting.tab, sitting.today.valley, sitting.today.water)
  tab.click("Pause")
  wait(2s)
  for farm, drops in water.in_fields {
    who = neighbor_at(farm)
    expect coats_behind_dots(tab, Patch.on_farm(valley, farm), who.color) == coats_for(drops)
    label = valley.on_farm(farm, xy(0.0, -176.0))
    if drops > 0 { expect_figures(tab, "{who.title} {drops}", label, 15.0) }
  }

  sun = sun_position(sitting.today.tick)
  caption = "Sun took {water.lost_to_sun} drops"
  expect_figures(
    tab,
    caption,
    caption_center(sitting.today.tick, caption.size),
    14.0,
    color: drop_blue,
  )
  expect test_tabs.becomes_true(1s, () => flecks_seen(tab, sun, 1.0) == water.lost_to_sun)
}

test "the harvest picture has the accounts, however deep the flood" {
  set_time_limit(5m)
  sitting = flooded_valley()
  (tab, water) = (sitting.tab, sitting.today.water)
  click_and_agree(tab, "Harvest now")
  for farm, drops in water.in_fields {
    who = neighbor_at(farm)
    expect coats_seen(tab, patch_of(farm), who.color) == coats_for(drops)
    expect_figures(tab, "{who.title} {drops}", xy(97.0 + 181.0 * F64(farm), 703.0), 19.0)
  }

  expect_figures(tab, "Valley 2, fair shares for 3 of 7", subtitle, 19.0)
  totals = "{water.in_fields.sum()} in the fields, {water.in_canal.size} in the canal, {water.lost_to_sun} to the sun"
  expect_figures(tab, totals, xy(640.0, 836.0), 17.0, color: drop_blue)
  expect flecks_seen(tab, xy(1160.0, 135.0), 1.4) == water.lost_to_sun
}

test "each of the ten digits can be read, and bare sky can't" {
  set_time_limit(2m)
  seed = each(12345, 67890)
  tab = Sitting(seed).tab
  click_and_agree(tab, "Harvest now")
  expect_figures(tab, "Valley {seed}, fair shares for 0 of 7", subtitle, 19.0)
  expect read_line(tab, "#", subtitle + xy(0.0, 40.0), 19.0, ink) == "?"
}

// Only a cloud is this white. The paper under the letters is yellower.
fn has_cloud(tab: BrowserTab, from: Vector, length: F64) -> Bool {
  List
    .filled_by(60, step => color_at(tab, from + xy(length * F64(step) / 59.0, 0.0)))
    .any(color => { color.r > 240 and color.b > 245 })
}

test "the sun's count says what it is, and is clear of the cloud on either side of the sun" {
  set_time_limit(5m)
  var sitting = Sitting(17)
  tab = copy sitting.tab
  sitting.play_seconds(29)

  // With capitals this small, the test needs a sharper screen to tell O from D.
  tab.resize(1700, 884, pixel_ratio: 2.0)
  sitting.play_seconds(1)
  center = caption_center(900, 17)
  expect shows(tab, sun_position(900), "#ffffff") and has_cloud(tab, xy(200.0, 40.0), 100.0)
  expect read_line(tab, "*** **** ## *****", center, 14.0, drop_blue) == "SUN TOOK 21 DROPS"
  for _ in 0..20 {
    corner = caption_center(sitting.today.tick, 17) + xy(-110.0, 11.0)
    expect corner.x > 0.0 and not has_cloud(tab, corner, 220.0)
    sitting.play_seconds(1)
  }
}

test "the sun's first drop is lettered in the singular" {
  set_time_limit(2m)
  var sitting = Sitting(2)
  sitting.tab.resize(1700, 884, pixel_ratio: 2.0)
  sitting.play_seconds(1)
  expect read_line(sitting.tab, "*** **** # ****", caption_center(30, 15), 14.0, drop_blue)
    == "SUN TOOK 1 DROP"
}
