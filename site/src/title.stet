// The page's heading, in the picture's own lettering.
import browser

import ./picture/crayon { drop_blue, grain, keep_painted, on_canvas }
import ./picture/lettering { write }
import ./rules/vector { xy }

const width = 320.0
const height = 64.0
const scale = 2.0

fn paint(canvas: HTMLCanvasElement) {
  sheet = on_canvas(canvas, width, height, scale)
  write(sheet, "Seven Gates,", xy(width / 2.0 + 8.0, 15.0), 20.0, color: drop_blue)
  write(sheet, "Seven Neighbors", xy(width / 2.0, 48.0), 20.0, color: "#b3341f")
  sheet.pen.draw_image(grain(width, height, scale), 0, 0, width, height)
}

pub view Title() {
  <h1>
    <canvas
      role="img"
      aria-label="Seven Gates, Seven Neighbors"
      on.mount={await keep_painted(element, paint)}
    ></canvas>
  </h1>
}
