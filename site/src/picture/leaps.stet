// Drops on their way out of the canal. They're in the accounts already, and this is only the trip.
import ../rules/day { Day, Event }
import ../rules/strokes { slot_of }
import ../rules/vector { Vector, xy }
import ../rules/water { Farm }
import ./crayon { Crayon }
import ./drops { Stamps }
import ./fields { Patch }
import ./weather { sun_position }

const leap_seconds = 0.5
pub const news_seconds = 2.0

// An event, and how many seconds ago it happened.
pub data News { event: Event, age: F64 = 0.0 }

// A stroke appears as its drop lands.
pub fn still_leaping(news: [News], farm: Farm) -> Size {
  news.count(
    item => item.age < leap_seconds and item.event is :entered(_, into, _) and into == farm
  )
}

pub spec fn drops_in_the_air(news: [News]) -> Int {
  news.count(
    item => item.event is :evaporated(_) or (item.event is :entered(_, _, _) and item.age < 0.5)
  )
}

pub fn draw_leaps(crayon: Crayon, stamps: Stamps, today: Day, news: [News]) {
  claim Stamps.stamp.calls.size == drops_in_the_air(news)

  for item in news {
    match item.event {
      :entered(drop, farm, stroke) if item.age < leap_seconds => {
        part = item.age / leap_seconds
        cell = Patch.on_farm(today.valley, farm).center_of(slot_of(stroke))
        at = drop.position.toward(cell, part) - xy(0.0, 110.0 * part * (1.0 - part))
        stamps.stamp(crayon, drop.id, :bolting_left, at)
      }
      :evaporated(drop) => {
        part = item.age / news_seconds
        at = drop.position.toward(sun_position(today.tick), part * part)
          - xy(0.0, 160.0 * part * (1.0 - part))
        crayon.at(
          at,
          () => stamps.stamp(crayon, drop.id, :bolting_right, Vector {}),
          turn: part * 7.0,
          opacity: 1.0 - part * 0.6,
        )
      }
      else => {}
    }
  }
}
