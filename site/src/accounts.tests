// The picture doubles as the accounts.
import test_tabs { BrowserTab, wait }

import ./picture/fields { Patch }
import ./picture/harvest_picture { patch_of }
import ./reading { coats_seen }
import ./rules/neighbors { neighbor_at }
import ./sitting { Sitting }

with test_tabs

// By now Bram is on his fifth coat, Priya has nothing, and the rest are in between.
fn flooded_valley() -> Sitting {
  var sitting = Sitting(2)
  sitting.play_seconds(142)
  shares = sitting.today.water.in_fields
  expect shares[3] > 280 and shares[2] == 0
  sitting
}

// Deals the drops round the seventy cells, like cards.
fn coats_for(drops: Size) -> List<Int> {
  var coats = List.filled(70, 0)
  for drop in 0..drops { coats[drop % 70] += 1 }
  coats
}

// A dot of a sight line may hide a stroke, but has marched on half a second later.
fn coats_behind_dots(tab: BrowserTab, patch: Patch, crop: Str) -> List<Int> {
  first = coats_seen(tab, patch, crop)
  wait(500ms)
  second = coats_seen(tab, patch, crop)
  List.filled_by(70, cell => max(first[cell], second[cell]))
}

test "the valley's picture has the accounts, however deep the flood" {
  set_time_limit(5m)
  sitting = flooded_valley()
  (tab, place, water) = (sitting.tab, sitting.today.valley, sitting.today.water)
  tab.click("Pause")
  wait(2s)
  for farm, drops in water.in_fields {
    who = neighbor_at(farm)
    expect coats_behind_dots(tab, Patch.on_farm(place, farm), who.color) == coats_for(drops)
  }
}

test "the harvest picture has the accounts, however deep the flood" {
  set_time_limit(5m)
  sitting = flooded_valley()
  (tab, water) = (sitting.tab, sitting.today.water)
  tab.click("Harvest now")
  for farm, drops in water.in_fields {
    who = neighbor_at(farm)
    expect coats_seen(tab, patch_of(farm), who.color) == coats_for(drops)
  }
}
