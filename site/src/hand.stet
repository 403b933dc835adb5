// What the mouse, the fingers and the arrow keys hold: the paddle, or a plank by its tag.
import ./rules/planks { Plank }
import ./rules/valley { height, width }
import ./rules/vector { Vector, xy }

const key_speed = 330.0
const longest_tap = 220.0  // In milliseconds.

// A mouse that's over the picture, or a finger that's on it. One that holds no plank is free to be
// the paddle.
data Pointer {
  id: Int,
  position: Vector,
  is_finger: Bool,
  plank: Plank? = none,
  // A holder pulls at its plank only once it has moved.
  is_pulling: Bool = false,
  // When a finger came down, if lifting it soon would be a slap.
  touched_at: F64? = none,
}

// These are in the order in which they took the paddle or a plank. The last free one has the
// paddle, and hands it back to the one before as it leaves.
var pointers: List<Pointer> = []
var held_keys = Set<Text>()

// Where that pointer or the arrow keys last put the paddle, or none if it's out of the picture.
pub var paddle: Vector? = none

pub live mouse: Vector? = @pointers.last_where(it => not it.is_finger)?.position
pub live is_mouse_holding = @pointers.any(it => not it.is_finger and it.plank is not none)

// Where B lays or lifts a plank. A pointer that holds one stands in for the paddle that it gave up.
// In a pause, the day's paddle stays in the picture after the hand has left, at `left_at`.
pub fn aim_for_plank(left_at: Vector?) -> Vector? {
  @paddle else @pointers.last_where(it => it.plank is not none)?.position else left_at
}

pub fn point_of(event: PointerEvent) -> Vector { xy(event.x, event.y) * (width / event.width) }

fn pointer_of(event: PointerEvent) -> Pointer {
  Pointer { id: event.id, position: point_of(event), is_finger: event.touch }
}

pub fn take_paddle(event: PointerEvent, may_be_tap: Bool = false) {
  touched_at: F64? = if may_be_tap { event.time_stamp } else { none }
  give_paddle_to(Pointer { ..pointer_of(event), touched_at })
}

fn give_paddle_to(pointer: Pointer) {
  @pointers.retain(it => it.id != pointer.id)
  @pointers.push(pointer)
  move_paddle_to_pointer()
}

fn move_paddle_to_pointer() {
  @paddle = @pointers.last_where(it => it.plank is none)?.position
}

// Follows a free pointer as it moves.
pub fn follow(event: PointerEvent) {
  index = @pointers.find_where(it => it.id == event.id) else {
    // A finger that came down to lay a plank doesn't take the paddle as it slips.
    if not event.touch { take_paddle(event) }
    return
  }

  @pointers[index].position = point_of(event)
  move_paddle_to_pointer()
}

// Whether a finger that's being lifted was down only for a moment.
pub fn ends_tap(event: PointerEvent) -> Bool {
  since = @pointers.first_where(it => it.id == event.id)?.touched_at else return false
  event.time_stamp - since < longest_tap
}

// A finger that was never free leaves the paddle alone, since the keys may have it.
pub fn leave(event: PointerEvent) {
  end_hold(event)
  _ = @pointers.remove(@pointers.find_where(it => it.id == event.id) else return)
  move_paddle_to_pointer()
}

pub fn forget_pointers() {
  @pointers = []
  @paddle = none
}

pub fn is_holding(event: PointerEvent) -> Bool {
  @pointers.any(it => it.id == event.id and it.plank is not none)
}

pub fn begin_hold(event: PointerEvent, plank: Plank) {
  // A mouse has had the paddle since it came over the picture, and gives that up.
  leave(event)
  @pointers.push(Pointer { ..pointer_of(event), plank })
}

// Follows a pointer that holds a plank as it moves.
pub fn follow_holder(event: PointerEvent) {
  // The canvas goes on hearing a pointer that's down, so no pointerleave says that it has left.
  if not (0.0 <= event.x <= event.width and 0.0 <= event.y <= event.height) {
    return end_hold(event)
  }

  // A browser also reports a move when only the pressure or another button has changed.
  at = point_of(event)
  moved = @pointers.first_where(it => it.id == event.id and it.position != at) else return

  // If two hold the same plank, the one that moved last has its way.
  for edit pointer in @pointers {
    if pointer.plank == moved.plank { pointer.is_pulling = pointer.id == event.id }
    if pointer.id == event.id { pointer.position = at }
  }
}

// `slide` moves a plank toward a point, and gives it as it then stands.
pub fn pull_planks(slide: fn(Plank, Vector) -> Plank) {
  for puller in @pointers.filter(it => it.is_pulling) {
    slid = slide(puller.plank else panic("only a holder pulls"), puller.position)
    for edit holder in @pointers {
      if holder.plank == puller.plank { holder.plank = slid }
    }
  }
}

pub fn end_hold(event: PointerEvent) { end_holds_where((id, _) => id == event.id) }
pub fn end_holds_on_lifted(standing: [Plank]) { end_holds_where((_, it) => not standing.has(it)) }
pub fn end_all_holds() { end_holds_where((_, _) => true) }

// A mouse has the paddle again, without waiting to be moved. A finger does nothing more.
fn end_holds_where(is_over: fn(Int, Plank) -> Bool) {
  for holder in @pointers.filter(it => it.plank is some(plank) and is_over(it.id, plank)) {
    if holder.is_finger {
      @pointers.retain(it => it.id != holder.id)
    } else {
      give_paddle_to(Pointer { ..holder, plank: none, is_pulling: false })
    }
  }
}

table direction_of(key: Str) -> Vector? {
  "ArrowLeft"  => xy(-1.0, 0.0)
  "ArrowRight" => xy(1.0, 0.0)
  "ArrowUp"    => xy(0.0, -1.0)
  "ArrowDown"  => xy(0.0, 1.0)
  else         => none
}

pub fn press_key(event: KeyEvent) {
  if event.in_text_field or event.alt or event.meta or direction_of(event.key) is none { return }
  event.prevent_default()
  @held_keys.add(event.key)
}

pub fn release_key(event: KeyEvent) { @held_keys.swap_remove(event.key) }

// A key that's let go in another window is never reported.
task release_keys_on_blur {
  loop {
    await Window.wait_for(["blur"])
    @held_keys = Set<Text>()
  }
}

pub fn move_by_keys(seconds: F64) {
  if @held_keys.is_empty() { return }
  var way = Vector {}
  for key in @held_keys { way += direction_of(key) else Vector {} }
  next = (@paddle else xy(width, height) / 2.0) + way.with_length(key_speed * seconds)
  @paddle = xy(next.x.clamp(0.0, width), next.y.clamp(0.0, height))
}
