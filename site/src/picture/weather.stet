// The sun, which is also the day's clock, and its clouds.
import math { pi }

import ../rules/sky { cloud_offset, day_ticks }
import ../rules/vector { Vector, heading, xy }
import ./crayon { Crayon, drop_blue, ink, oval, wobble }
import ./lettering { line_width, write }

pub const sun_yellow = "#ffd83d"

const caption_size = 14.0

// The sun keeps level, which leaves a strip of sky above its clouds for its caption.
pub fn sun_position(tick: Int) -> Vector { xy(130.0 + 1060.0 * F64(tick) / F64(day_ticks), 60.0) }

// The caption is to the left of the sun's rays, once there's room for it there.
pub fn caption_center(tick: Int, length: Size) -> Vector {
  sun = sun_position(tick)
  side = if sun.x < 300.0 { 1.0 } else { -1.0 }
  xy(sun.x + side * (58.0 + line_width(length, caption_size) / 2.0), 13.0)
}

pub fn draw_weather(crayon: Crayon, tick: Int, drops_taken: Size, seconds: F64) {
  sun = sun_position(tick)
  crayon.at(sun, () => draw_sun(crayon, drops_taken, seconds))

  // Each cloud gathers on its way to the sun, and melts away after it.
  offset = cloud_offset(tick)
  opacity = ((2.85 - offset.abs()) * 1.2).clamp(0.0, 1.0)
  crayon.at(
    sun + xy(offset * (34.0 + 12.0 * offset.abs()), 4.0),
    () => draw_cloud(crayon),
    opacity: opacity,
  )
  if drops_taken > 0 {
    caption = "Sun took {drops_taken.with_noun("drop", "drops")}"
    write(crayon, caption, caption_center(tick, caption.size), caption_size, color: drop_blue)
  }
}

// The sun wears a blue fleck for each drop that it has taken.
pub fn draw_sun(crayon: Crayon, drops_taken: Size, seconds: F64) {
  for ray in 0..14 {
    way = heading(F64(ray) * pi / 7.0 + seconds * 0.08)
    crayon.line([way * 31.0, way * (48.0 + 5.0 * wobble(ray))], "#f7b012", 4.5)
  }

  for fleck in 0..drops_taken {
    way = heading(F64(fleck) * 2.399963)
    distance = (34.0 * 34.0 + F64(fleck) * 18.0).sqrt()
    crayon.line([way * distance, way * (distance + 3.0)], drop_blue, 2.6)
  }

  crayon.shape(oval(Vector {}, xy(27.0, 27.0)), sun_yellow, outline: "#ee9410", width: 3.0)
  for side in [-1.0, 1.0] { crayon.dot(xy(side * 9.0, -6.0), 2.6, ink) }
  crayon.line(List.filled_by(7, step => heading(0.5 + F64(step) * 0.357) * 15.0), ink, 2.2)
}

fn draw_cloud(crayon: Crayon) {
  puffs = [
    (xy(-50.0, 10.0), 24.0), (xy(-20.0, -2.0), 36.0), (xy(18.0, 0.0), 34.0), (xy(52.0, 11.0), 23.0),
  ]
  for (center, radius) in puffs {
    crayon.line(oval(center, xy(radius, radius * 0.9)), "#8fa6bd", 5.0)
  }

  for (center, radius) in puffs { crayon.fill(oval(center, xy(radius, radius * 0.9)), "white") }
  crayon.line([xy(-55.0, 18.0), xy(40.0, 15.0), xy(-30.0, 23.0), xy(55.0, 21.0)], "#e1e9f2", 4.0)
}
