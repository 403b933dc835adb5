// How the day went.
import ./water { fair_share, farm_count, last_farm }

pub table Verdict | headline: Str {
  feast           | "Beans for all seven!"
  far_end_reached | "Ines got her share"
  far_end_dry     | "Ines is still waiting"
}

pub fn count_fair(shares: [Size]) -> Size { shares.count(share => share >= fair_share) }

pub fn verdict_on(shares: [Size]) -> Verdict {
  require shares.size == farm_count

  // The valley feasts exactly when nobody has gone short, however much the others got.
  claim (result == :feast) == every share in shares { share >= 70 }
  claim (result == :far_end_dry) == (shares[6] < 70)

  if shares[last_farm] < fair_share { return :far_end_dry }
  if count_fair(shares) == farm_count { :feast } else { :far_end_reached }
}

pub const paddle_praise = "With the paddle alone!"

pub fn is_won_by_paddle(shares: [Size], has_used_planks: Bool) -> Bool {
  require shares.size == farm_count
  claim result == (not has_used_planks and every share in shares { share >= 70 })

  verdict_on(shares) == :feast and not has_used_planks
}

expect count_fair([69, 70, 71, 0, 400, 0, 0]) == 3
expect verdict_on([70, 70, 69, 70, 70, 70, 200]) == :far_end_reached
