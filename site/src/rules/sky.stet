// The day's clock, and the clouds that cross the sun. Time is counted in ticks.
pub const ticks_a_second = 30
pub const tick_seconds: F64 = 1.0 / F64(ticks_a_second)
pub const day_ticks = 240 * ticks_a_second

const ticks_between_clouds = 20 * ticks_a_second
const hidden_ticks = 7 * ticks_a_second

pub fn seconds_to_sunset(tick: Int) -> Int {
  // It's what's left of 7,200 ticks, rounded up to a second.
  claim (result - 1) * 30 < 7200 - tick <= result * 30

  (day_ticks - tick).ceil_div(ticks_a_second)
}

expect [0, 1, 29, 30, 7199, 7200].map(seconds_to_sunset) == [240, 240, 240, 239, 1, 0]

// Where the nearest cloud is. It hides the sun as it goes from -1 to 1.
pub fn cloud_offset(tick: Int) -> F64 {
  F64(tick % ticks_between_clouds - ticks_between_clouds / 2) / F64(hidden_ticks / 2)
}

pub fn is_sun_hidden(tick: Int) -> Bool { cloud_offset(tick).abs() < 1.0 }

expect [0, 6, 7, 13, 14, 27].map(second => is_sun_hidden(second * 30))
  == [false, false, true, true, false, true]
