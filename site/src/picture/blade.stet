// The paddle, and the rings that it makes in the water.
import ../rules/paddle { Paddle, shoo_range, slap_range, slap_ticks }
import ../rules/vector { Vector, xy }
import ./crayon { Crayon, ink, oval, wood }

// The blade is drawn at the player's hand, which may be a little ahead of the latest tick.
pub fn draw_paddle(crayon: Crayon, held: Paddle, hand: Vector) {
  spread = F64(held.ticks_since_slap) / F64(slap_ticks)
  if spread < 1.0 {
    for part in [1.0, 0.7] {
      draw_ring(crayon, held.slapped_at, slap_range * spread.sqrt() * part, 1.0 - spread)
    }
  }

  draw_ring(crayon, hand, shoo_range * 0.75, 0.45)
  crayon.at(
    hand,
    () => draw_wood(crayon),
    scale: 0.8 + 0.2 * min(spread, 1.0),
    turn: 0.5 + held.velocity.x / 500.0,
  )
}

fn draw_ring(crayon: Crayon, center: Vector, radius: F64, opacity: F64) {
  ring = oval(center, xy(radius, radius))
  crayon.line(ring, "rgb(255 255 255 / {opacity})", 7.0)
  crayon.line(ring, "rgb(31 111 214 / {opacity})", 2.0)
}

fn draw_wood(crayon: Crayon) {
  handle = [Vector {}, xy(0.0, -82.0), xy(-8.0, -82.0), xy(8.0, -82.0)]
  crayon.line(handle, ink, 9.0)
  crayon.line(handle, wood, 6.0)
  half = [xy(3.0, -32.0), xy(13.0, -17.0), xy(15.0, 12.0), xy(9.0, 22.0)]
  crayon.shape(half + half.reversed().map(point => xy(-point.x, point.y)), "#e0a458", width: 2.2)
  crayon.line([xy(-10.0, 0.0), xy(10.0, 0.0)], "#c2281f", 7.0)
}
