// A word of advice that suits the moment. It never gives a habit away.
import ./day { Day }
import ./neighbors { neighbor_at }
import ./sky { day_ticks, ticks_a_second }
import ./water { fair_share, last_farm }

pub fn advice_for(today: Day) -> Text {
  (shares, herd) = (today.water.in_fields[..], today.water.in_canal[..])
  if shares.all(share => share >= fair_share) {
    return "All seven have a fair share. Harvest whenever you like."
  }

  if shares.sum(share => max(fair_share - share, 0)) > herd.size {
    return "There's no longer enough for everyone. Save whom you can, or start over."
  }

  if day_ticks - today.tick < 30 * ticks_a_second {
    return "Hurry! Sunset is less than half a minute away."
  }

  napping = herd.count(drop => today.valley.canal.is_in_pool(drop.station, drop.position))
  if napping * 2 > herd.size {
    return "Drops nap in the shady bends, safe from the sun. Get behind them and slap."
  }

  for farm in reverse 0..last_farm {
    if shares[farm] >= fair_share and today.gates[farm] and today.scene.is_water_near[farm] {
      return "{neighbor_at(farm).title} has a fair share. Hold the paddle in that gate to keep more out."
    }
  }

  "Watch where each farmer looks. To make the herd wait, use a plank or the paddle."
}
