// Crayon marks on a canvas. Each mark takes a `seed` for its wobble, so it's the same in every
// frame.
import browser
import math { tau }

import ../rules/vector { Vector, heading, xy }

pub const paper = "#fdf6e3"
pub const ink = "#43342b"
pub const wood = "#a8672f"
pub const leaf_green = "#2f8a3b"
pub const drop_blue = "#1f6fd6"

pub data Crayon { pen: CanvasRenderingContext2D }

// A crayon on a new, clear sheet, which has `scale` pixels for each of the picture's units.
pub fn new_sheet(width: F64, height: F64, scale: F64) -> Crayon {
  on_canvas(document.create_element("canvas"), width, height, scale)
}

pub fn on_canvas(canvas: HTMLCanvasElement, width: F64, height: F64, scale: F64) -> Crayon {
  canvas.width = (width * scale).round()
  canvas.height = (height * scale).round()
  pen = canvas.get_context("2d") else panic("a canvas has a 2D context")
  pen.scale(scale, scale)
  pen.line_cap = :round
  pen.line_join = :round
  Crayon { pen }
}

// When the browser's graphics restart, each canvas comes back blank, and there are two ways to
// notice. A picture that moves asks `is_wiped` in each frame, since it has several sheets, which
// may come back at different times. A still one has no frames to ask in, so `keep_painted` waits to
// be told, which costs nothing meanwhile.

// A wiped canvas has its pen as it was before `on_canvas` set it.
pub fn is_wiped(canvas: HTMLCanvasElement) -> Bool { canvas.get_context("2d")?.line_cap != :round }

// Paints a still picture, and paints it again after each restart.
pub fn keep_painted(canvas: HTMLCanvasElement, paint: fn(HTMLCanvasElement)) {
  loop {
    paint(canvas)
    _ = await canvas.next_contextrestored()
  }
}

// A number from -1 to 1 that looks random.
pub fn wobble(seed: Int) -> F64 {
  ((F64(seed) * 12.9898 + 4.1).sin() * 43758.5453).floor_mod(2.0) - 1.0
}

pub fn jitter(seed: Int) -> Vector { xy(wobble(seed * 2), wobble(seed * 2 + 1)) }

fn Crayon.trace(self, points: [Vector]) {
  @pen.begin_path()
  for point in points { @pen.line_to(point.x, point.y) }
}

pub fn Crayon.line(self, points: [Vector], color: Str, width: F64) {
  @trace(points)
  @pen.stroke_style = color
  @pen.line_width = width
  @pen.stroke()
}

pub fn Crayon.fill(self, points: [Vector], color: Str) {
  @trace(points)
  @pen.fill_style = color
  @pen.fill()
}

// A shape that's colored in, and outlined.
pub fn Crayon.shape(self, points: [Vector], color: Str, outline: Str = ink, width: F64 = 1.8) {
  @fill(points, color)
  @pen.close_path()
  @pen.stroke_style = outline
  @pen.line_width = width
  @pen.stroke()
}

pub fn Crayon.dot(self, center: Vector, radius: F64, color: Str) {
  @pen.begin_path()
  @pen.arc(center.x, center.y, radius, 0, tau)
  @pen.fill_style = color
  @pen.fill()
}

// Colors an oval in with one zigzag, without lifting the crayon.
pub fn Crayon.scribble(self, center: Vector, size: Vector, color: Str, width: F64, seed: Int) {
  turns = (size.x * 1.9 / width).to_int_clamped(4, 400)
  zigzag = List.filled_by(turns, turn => {
    x = 2.0 * (F64(turn) + 0.5) / F64(turns) - 1.0
    y = (1.0 - x * x).sqrt() * (if turn % 2 == 0 { 1.0 } else { -1.0 })
      * (1.0 + 0.14 * wobble(seed + turn))
    center + xy((x * 0.9 - y * 0.42) * size.x, (x * 0.42 + y * 0.9) * size.y)
  })

  @line(zigzag, color, width)
}

// An oval as a hand would draw it.
pub fn oval(center: Vector, size: Vector, seed: Int = 0) -> List<Vector> {
  List.filled_by(21, step => {
    angle = tau * F64(step) / 20.0
    way = heading(angle) * (1.0 + 0.035 * (angle * 3.0 + F64(seed)).sin())
    center + xy(way.x * size.x, way.y * size.y)
  })
}

// Draws with the origin moved to `origin`, and then puts the pen back as it was.
pub fn Crayon.at(
  self,
  origin: Vector,
  draw: fn(),
  scale: F64 = 1.0,
  turn: F64 = 0.0,
  opacity: F64 = 1.0,
) {
  @pen.save()
  @pen.translate(origin.x, origin.y)
  @pen.rotate(turn)
  @pen.scale(scale, scale)
  @pen.global_alpha = @pen.global_alpha * opacity
  draw()
  @pen.restore()
}

// Wax misses the hollows of the paper. So a clear sheet with flecks of paper on it, laid over
// smooth marks, turns them all into crayon at once.
pub fn grain(width: F64, height: F64, scale: F64) -> HTMLCanvasElement {
  tile = new_sheet(160.0, 160.0, scale)
  for fleck in 0..3400 {
    from = (jitter(fleck) + xy(1.0, 1.0)) * 80.0
    tile.pen.global_alpha = 0.42 + 0.33 * wobble(fleck + 9000)
    tile.line([from, from + xy(0.9, -1.1) * wobble(fleck + 20_000)], paper, 0.95)
  }

  sheet = new_sheet(width * scale, height * scale, 1.0)
  sheet.pen.fill_style =
    sheet.pen.create_pattern(tile.pen.canvas, "repeat") else panic("the tile is drawn")
  sheet.pen.fill_rect(0, 0, width * scale, height * scale)
  sheet.pen.canvas
}
