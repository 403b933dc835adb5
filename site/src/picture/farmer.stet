// A farmer, about a hundred units tall, whose feet are at the origin.
import ../rules/neighbors { Neighbor }
import ../rules/vector { Vector, heading, xy }
import ../rules/water { fair_share }
import ./crayon { Crayon, ink, oval }

pub const head_center = xy(0.0, -74.0)

const dark_hair = "#33262a"
const ginger_hair = "#c2621f"
const gray_hair = "#d5d5dc"

pub type Mood = glum | hopeful | glad | startled

pub fn mood_for(drops: Size) -> Mood {
  if drops >= 2 * fair_share { return :startled }
  if drops >= fair_share { return :glad }
  if drops >= fair_share / 2 { :hopeful } else { :glum }
}

// `look` is the way that the eyes point, and is 1 long at most.
pub data Stance { look: Vector, hands: [Vector; 2], mood: Mood }

pub fn draw_farmer(crayon: Crayon, who: Neighbor, stance: Stance) {
  for side in [-1.0, 1.0] {
    crayon.line([xy(side * 6.0, -22.0), xy(side * 7.0, -2.0)], ink, 2.6)
    crayon.line([xy(side * 7.0, -1.0), xy(side * 13.0, 0.0)], ink, 5.5)
  }

  for hand in stance.hands {
    shoulder = xy(hand.x.sign() * 7.0, -50.0)
    crayon.line([shoulder, shoulder.toward(hand, 0.5) + xy(0.0, 4.0), hand], ink, 2.6)
    crayon.shape(oval(hand, xy(3.8, 3.8)), who.skin, width: 1.2)
  }

  crayon.shape([xy(-8.0, -56.0), xy(8.0, -56.0), xy(18.0, -19.0), xy(-17.0, -18.0)], who.color)
  crayon.scribble(xy(0.0, -32.0), xy(9.0, 10.0), "rgb(255 255 255 / 0.5)", 2.0, Int(who))
  crayon.at(head_center, () => draw_head(crayon, who, stance))
}

// The whole face swings round with the eyes, so that a look can be read from across the valley.
fn draw_head(crayon: Crayon, who: Neighbor, stance: Stance) {
  crayon.shape(oval(Vector {}, xy(21.0, 20.0), seed: Int(who)), who.skin)
  draw_headwear(crayon, who)
  face = stance.look * 4.5
  draw_mouth(crayon, xy(face.x, 11.0 + face.y / 2.0), stance.mood)
  for side in [-1.0, 1.0] {
    eye = face + xy(side * 7.5, -2.0)
    crayon.shape(oval(eye, xy(7.0, 7.5)), "white", width: 1.3)
    crayon.dot(eye + stance.look * 3.8, 3.3, "#1d1512")
  }
}

fn draw_mouth(crayon: Crayon, at: Vector, mood: Mood) {
  curve = match mood {
    :glum => -2.0
    :hopeful => 1.5
    :glad => 5.0
    :startled => {
      crayon.dot(at + xy(0.0, 2.0), 3.6, "#7c2a22")
      return
    }
  }

  lips = [-1.0, -0.5, 0.0, 0.5, 1.0].map(
    x => at + xy(x * (5.0 + curve.abs() / 2.0), curve * (0.7 - x * x))
  )
  crayon.line(lips, "#7c2a22", 2.2)
}

fn draw_headwear(crayon: Crayon, who: Neighbor) {
  match who.headwear {
    :kerchief => {
      crayon.shape([xy(17.0, -13.0), xy(32.0, -22.0), xy(26.0, -12.0), xy(33.0, -4.0)], who.color)
      crayon.shape(crown(), who.color)
      for x in [-10.0, 0.0, 10.0] { crayon.dot(xy(x, -18.0 + x.abs() * 0.3), 1.9, "white") }
    }
    :straw_hat => {
      crayon.shape(oval(xy(0.0, -16.0), xy(33.0, 6.0)), "#f0cf6e")
      crayon.shape(
        [xy(-15.0, -18.0), xy(-11.0, -34.0), xy(12.0, -33.0), xy(15.0, -18.0)],
        "#f0cf6e",
      )
    }
    :braids => {
      for side in [-1.0, 1.0] {
        for knot in 0..4 {
          crayon.dot(xy(side * (21.0 + F64(knot)), F64(knot) * 7.0 - 6.0), 4.6, dark_hair)
        }
      }

      crayon.shape(crown(), dark_hair)
    }
    :beard => {
      crayon.shape(crown().map(point => xy(point.x, -point.y * 1.7 - 10.0)), ginger_hair)
      crayon.scribble(xy(0.0, -21.0), xy(10.0, 5.0), ginger_hair, 2.5, 3)
    }
    :topknot => draw_bun(crayon, dark_hair, who.color)
    :cap => {
      crayon.shape(crown(), "#2a57a9")
      crayon.line([xy(-19.0, -11.0), xy(31.0, -12.0)], "#1c3a73", 4.5)
    }
    :gray_bun => draw_bun(crayon, gray_hair, who.color)
  }
}

fn draw_bun(crayon: Crayon, hair: Str, pin: Str) {
  crayon.line([xy(-15.0, -34.0), xy(15.0, -24.0)], pin, 2.8)
  crayon.shape(oval(xy(0.0, -27.0), xy(9.0, 8.0)), hair)
  crayon.shape(crown(), hair)
}

// The top of the head, down to the brow.
fn crown() -> List<Vector> {
  List.filled_by(9, step => heading(-0.42 - F64(step) * 0.288) * 23.0)
}
