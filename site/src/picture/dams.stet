// The planks that stand across the canal, and their tags.
import ../rules/day { Day }
import ../rules/vector { Vector, xy }
import ./crayon { Crayon, ink, jitter, paper, wobble, wood }
import ./lettering { write }

pub const pine = "#e8b15f"

pub fn draw_planks(crayon: Crayon, today: Day) {
  for plank in today.planks {
    (left, right) = plank.ends(today.valley.canal)

    // Each end rests on its bank.
    overhang = (right - left).with_length(9.0)
    (from, to) = (left - overhang, right + overhang)
    side = plank.downstream(today.valley.canal) * 5.5
    var board = [from - side, to - side, to + side, from + side]
    for i, edit corner in board { corner += jitter(plank.station + i) * 0.8 }
    crayon.shape(board, pine, width: 2.2)
    streak =
      List.filled_by(7, step => left.toward(right, F64(step) / 6.0) + side * (0.5 * wobble(step)))
    crayon.line(streak, wood, 1.2)
    for nail in [left - overhang * 0.4, right + overhang * 0.4] { crayon.dot(nail, 1.8, ink) }
  }
}

// A tag is in midstream, where it's clear of the farms, and of the next plank's.
pub fn draw_tags(crayon: Crayon, today: Day) {
  for plank in today.planks {
    count = "{plank.tag(today.planks, today.water.in_canal)}"
    crayon.at(plank.middle(today.valley.canal), () => {
      crayon.shape(tag_outline(count.size), paper, outline: wood, width: 2.0)
      write(crayon, count, Vector {}, 17.0)
    })
  }
}

fn tag_outline(digits: Size) -> List<Vector> {
  x = 4.0 + 7.5 * F64(digits)
  half = [xy(x - 3.0, -13.5), xy(x, -10.0), xy(x, 10.5), xy(x - 3.0, 13.0)]
  half + half.map(point => point * -1.0)
}
