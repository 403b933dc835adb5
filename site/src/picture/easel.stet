// Puts a frame of the valley together, from the back to the front.
import browser

import ../rules/day { Day }
import ../rules/valley { Seed, Valley, height, width }
import ../rules/vector { Vector }
import ../rules/water { farm_count }
import ./blade
import ./crayon { Crayon }
import ./dams
import ./drops { Stamps }
import ./farms { Farmyard }
import ./fields { Patch }
import ./leaps { News }
import ./scenery
import ./weather

// A canvas, with the sheets that were prepared for one valley at one size.
pub type Easel {
  pub readonly seed: Seed,
  pub readonly scale: F64,
  crayon: Crayon,
  backdrop: HTMLCanvasElement,
  grain: HTMLCanvasElement,
  stamps: Stamps,
}

pub fn Easel.new(canvas: HTMLCanvasElement, valley: Valley, scale: F64) -> Easel {
  backdrop = crayon.new_sheet(width, height, scale)
  scenery.draw_scenery(backdrop, valley)
  for farm in 0..farm_count {
    Patch.on_farm(valley, farm).draw_soil(backdrop)
    farms.draw_ditch(backdrop, valley, farm)
  }

  Easel {
    seed: valley.seed,
    scale,
    crayon: crayon.on_canvas(canvas, width, height, scale),
    backdrop: backdrop.pen.canvas,
    grain: crayon.grain(width, height, scale),
    stamps: Stamps(),
  }
}

// A restart of the browser's graphics may spare some sheets, and bring back others sooner or later.
// That's why the valley can't use `crayon.keep_painted`, which hears of just one canvas.
pub fn Easel.is_wiped(self) -> Bool {
  [@crayon.pen.canvas, @backdrop, @grain, @stamps.sheet].any(crayon.is_wiped)
}

// The scale goes in steps, so that resizing a window doesn't redraw the sheets at every pixel.
pub fn scale_for(canvas: HTMLCanvasElement) -> F64 {
  exact = F64(canvas.client_width) * window.device_pixel_ratio / width
  ((exact * 4.0).ceil() / 4.0).clamp(1.0, 2.0)
}

pub fn Easel.draw(self, today: Day, news: [News], hand: Vector?, lag: F64, seconds: F64) {
  // Each drop in the canal is drawn, and there's one more stamp for each that's flying out of it.
  claim every drop in today.water.in_canal { Stamps.stamp(id: drop.id) called }
  claim Stamps.stamp.calls.size == today.water.in_canal.size + leaps.drops_in_the_air(news)

  yards = List.filled_by(farm_count, farm => Farmyard { today, news, farm, seconds })
  @crayon.pen.draw_image(@backdrop, 0, 0, width, height)
  weather.draw_weather(@crayon, today.tick, today.water.lost_to_sun, seconds)
  for yard in yards { yard.draw_crop(@crayon) }
  @stamps.draw_herd(@crayon, today, lag, seconds)
  dams.draw_planks(@crayon, today)

  // Every sight line goes behind every farmer, since a dot on a face looks like a pupil.
  for yard in yards { yard.draw_sight_line(@crayon) }
  for yard in yards { yard.draw_keeper(@crayon) }
  leaps.draw_leaps(@crayon, @stamps, today, news)
  if hand is some(at) { blade.draw_paddle(@crayon, today.paddle, at) }
  dams.draw_tags(@crayon, today)
  @crayon.pen.draw_image(@grain, 0, 0, width, height)
}
