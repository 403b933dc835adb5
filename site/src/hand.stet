// Where the player holds the paddle, by pointer, finger or arrow keys.
import ./rules/valley { height, width }
import ./rules/vector { Vector, xy }

const key_speed = 330.0
const longest_tap = 220.0  // In milliseconds.

// A mouse that's over the picture, or a finger that's on it.
data Pointer { id: Int, position: Vector, is_finger: Bool, touched_at: F64? = none }

// This is none while the paddle is out of the picture.
pub var position: Vector? = none
var held_keys = Set<Text>()

// The last of these has the paddle, and hands it back to the one before as it leaves.
var pointers: List<Pointer> = []

pub live mouse: Vector? = @pointers.last_where(it => not it.is_finger)?.position

pub fn point_of(event: PointerEvent) -> Vector { xy(event.x, event.y) * (width / event.width) }

pub fn grab(event: PointerEvent, may_be_tap: Bool) {
  lift(event)
  touched_at: F64? = if may_be_tap { event.time_stamp } else { none }
  @pointers.push(Pointer {
    id: event.id,
    position: point_of(event),
    is_finger: event.touch,
    touched_at,
  })

  @position = point_of(event)
}

pub fn follow(event: PointerEvent) {
  index = @pointers.find_where(it => it.id == event.id) else {
    // A finger that came down to lay a plank doesn't take the paddle as it wobbles.
    if not event.touch { grab(event, false) }
    return
  }

  @pointers[index].position = point_of(event)
  @position = @pointers.last()?.position
}

// One that never had the paddle leaves it alone, since the keys may have it.
pub fn lift(event: PointerEvent) {
  _ = @pointers.remove(@pointers.find_where(it => it.id == event.id) else return)
  @position = @pointers.last()?.position
}

pub fn let_go() {
  @pointers = []
  @position = none
}

// Whether a finger that's being lifted was down only for a moment.
pub fn ends_tap(event: PointerEvent) -> Bool {
  since = @pointers.first_where(it => it.id == event.id)?.touched_at else return false
  event.time_stamp - since < longest_tap
}

table direction_of(key: Str) -> Vector? {
  "ArrowLeft"  => xy(-1.0, 0.0)
  "ArrowRight" => xy(1.0, 0.0)
  "ArrowUp"    => xy(0.0, -1.0)
  "ArrowDown"  => xy(0.0, 1.0)
  else         => none
}

pub fn press_key(event: KeyEvent) {
  if event.in_text_field or event.alt or event.meta or direction_of(event.key) is none { return }
  event.prevent_default()
  @held_keys.add(event.key)
}

pub fn release_key(event: KeyEvent) { @held_keys.swap_remove(event.key) }

// A key that's let go in another window is never reported.
task release_keys_on_blur {
  loop {
    await Window.wait_for(["blur"])
    @held_keys = Set<Text>()
  }
}

pub fn move_by_keys(seconds: F64) {
  if @held_keys.is_empty() { return }
  var way = Vector {}
  for key in @held_keys { way += direction_of(key) else Vector {} }
  next = (@position else xy(width, height) / 2.0) + way.with_length(key_speed * seconds)
  @position = xy(next.x.clamp(0.0, width), next.y.clamp(0.0, height))
}
