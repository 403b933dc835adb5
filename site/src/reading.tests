// Reads the accounts off a picture, from its pixels alone.
import test_tabs { BrowserTab }

import ./looking { colors_around, is_like, shows }
import ./picture/fields { Patch, flood_blues }
import ./rules/strokes { Slot }
import ./rules/vector { Vector, heading }

// How many strokes each of a field's seventy cells has.
pub fn coats_seen(tab: BrowserTab, patch: Patch, crop: Str) -> List<Int> {
  List.filled_by(70, cell => {
    coats_at(tab, patch.center_of(Slot { coat: 0, row: cell / 10, column: cell % 10 }), crop)
  })
}

// No two coats have both the same color and the same slant, so the top one says how many there are.
fn coats_at(tab: BrowserTab, center: Vector, crop: Str) -> Int {
  on_top = colors_around(tab, center)
  for coat in reverse 0..10 {
    color = if coat == 0 { crop } else { flood_blues[(coat - 1) % 3] }
    if not on_top.any(seen => is_like(seen, color)) { continue }
    half = heading(F64(coat) * 1.36 - 0.72) * 6.0
    if shows(tab, center + half, color) and shows(tab, center - half, color) { return coat + 1 }
  }

  0
}
