// The planks that are held by their tags, and the mouse or fingers that hold them.
import ./hand
import ./rules/planks { Plank }

// `latest` is the last that was heard of the pointer, which pulls at the plank once it has moved.
pub data Hold { latest: PointerEvent, plank: Plank, is_pulling: Bool = false }

pub var all: List<Hold> = []

pub fn is_holding(event: PointerEvent) -> Bool { @all.any(hold => hold.latest.id == event.id) }

pub fn begin(event: PointerEvent, plank: Plank) {
  end(event)

  // A mouse has had the paddle since it came over the picture.
  if not event.touch { hand.lift(event) }
  @all.push(Hold { latest: event, plank })
}

pub fn follow(event: PointerEvent) {
  // The canvas goes on hearing a pointer that's down, so no pointerleave says that it has left.
  if not (0.0 <= event.x <= event.width and 0.0 <= event.y <= event.height) { return end(event) }

  // A browser also reports a move when only the pressure or another button has changed.
  moved = @all.first_where(hold => {
    hold.latest.id == event.id and hand.point_of(hold.latest) != hand.point_of(event)
  }) else return

  // If two hold the same plank, the one that moved last has its way.
  for edit hold in @all {
    if hold.plank == moved.plank { hold.is_pulling = hold.latest.id == event.id }
    if hold.latest.id == event.id { hold.latest = event }
  }
}

pub fn keep_up(plank: Plank, slid: Plank) {
  for edit hold in @all {
    if hold.plank == plank { hold.plank = slid }
  }
}

pub fn end(event: PointerEvent) { end_where(hold => hold.latest.id == event.id) }
pub fn end_all() { end_where(_ => true) }

// A mouse has the paddle again, without waiting to be moved.
pub fn end_where(is_over: fn(Hold) -> Bool) {
  for hold in @all.filter(is_over) {
    if not hold.latest.touch { hand.grab(hold.latest, false) }
  }

  @all.retain(hold => not is_over(hold))
}
