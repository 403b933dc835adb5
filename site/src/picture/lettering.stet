// A child's capitals, so that the picture looks the same whatever fonts a device has.
import browser

import ../rules/vector { Vector, xy }
import ./crayon { Crayon, ink, paper, wobble }

const letter_height = 10.0
const letter_step = 9.0

// Each letter is an SVG path, in a box that's 6 wide and 10 high.
table strokes_of(letter: u8) -> Str {
  'A'        => "M0 10 3 0 6 10M1 7H5"
  'B'        => "M0 10V0C7 0 7 5 1 5C8 5 8 10 0 10"
  'C'        => "M6 1C-2 -3 -2 13 6 9"
  'D'        => "M0 0V10C8 10 8 0 0 0"
  'E'        => "M6 0H0V10H6M0 5H5"
  'F'        => "M6 0H0V10M0 5H5"
  'G'        => "M6 1C-2 -3 -2 13 6 9V6H3"
  'H'        => "M0 0V10M6 0V10M0 5H6"
  'I'        => "M3 0V10M1 0H5M1 10H5"
  'J'        => "M5 0V7C5 11 0 11 0 7"
  'K'        => "M0 0V10M6 0 0 6M2 4 6 10"
  'L'        => "M0 0V10H6"
  'M'        => "M-.5 10 0 0 3 7 6 0 6.5 10"
  'N'        => "M0 10V0L6 10V0"
  'O' or '0' => "M3 0C-1 0 -1 10 3 10C7 10 7 0 3 0"
  'P'        => "M0 10V0C8 0 8 6 0 6"
  'Q'        => "M3 0C-1 0 -1 10 3 10C7 10 7 0 3 0M4 7 7 11"
  'R'        => "M0 10V0C8 0 7 5 1 5.5L6 10"
  'S'        => "M5.5 1C0 -2 -2 4 3 5C8 6 6 12 0 9"
  'T'        => "M-.5 0H6.5M3 0V10"
  'U'        => "M0 0V6C0 11 6 11 6 6V0"
  'V'        => "M0 0 3 10 6 0"
  'W'        => "M-1 0 1 10 3 4 5 10 7 0"
  'X'        => "M0 0 6 10M6 0 0 10"
  'Y'        => "M0 0 3 5 6 0M3 5V10"
  'Z'        => "M0 0H6L0 10H6"
  '1'        => "M1 2 3.5 0V10"
  '2'        => "M0 2C2 -2 11 1 0 10H6"
  '3'        => "M0 1C6 -2 8 4 2 5C9 5 6 12 0 9"
  '4'        => "M5 10V0L0 7H6.5"
  '5'        => "M6 0H1L.5 4.5C8 2 7 12 0 9.5"
  '6'        => "M5 0C-1 1 -1 10 3 10C8 10 6 2 .5 6"
  '7'        => "M0 0H6L2 10"
  '8'        => "M3 5C-1 3 0 0 3 0C6 0 7 3 3 5C-2 7 0 10 3 10C6 10 8 7 3 5"
  '9'        => "M1 10C7 9 7 0 3 0C-2 0 0 8 5.5 4"
  ','        => "M2 9 1 12"
  '!'        => "M2 0V6M2 9.8V10"
  else       => ""
}

pub fn line_width(length: Size, size: F64) -> F64 {
  F64(length) * letter_step * size / letter_height
}

// Writes a line with its middle at `center`. A rim of bare paper keeps it legible on any color.
pub fn write(crayon: Crayon, text: Str, center: Vector, size: F64, color: Str = ink) {
  crayon.at(center, () => {
    go_over(crayon, text, paper, 4.6)
    go_over(crayon, text, color, 1.7)
  }, scale: size / letter_height)
}

fn go_over(crayon: Crayon, text: Str, color: Str, width: F64) {
  crayon.pen.stroke_style = color
  crayon.pen.line_width = width
  for i, letter in text.upper_ascii().bytes {
    x = (F64(i) - F64(text.size) / 2.0) * letter_step + 1.5
    corner = xy(x, wobble(i) * 0.5 - letter_height / 2.0)
    crayon.at(
      corner,
      () => crayon.pen.stroke(Path2D(strokes_of(letter))),
      turn: wobble(i + 40) * 0.07,
    )
  }
}
