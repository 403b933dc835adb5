// Where the player holds the paddle, by pointer, finger or arrow keys.
import ./rules/valley { height, width }
import ./rules/vector { Vector, xy }

const key_speed = 330.0

// This is none while the paddle is out of the picture.
pub var position: Vector? = none
var held_keys = Set<Text>()

pub fn follow(event: PointerEvent) { @position = xy(event.x, event.y) * (width / event.width) }

pub fn lift() { @position = none }

table direction_of(key: Str) -> Vector? {
  "ArrowLeft"  => xy(-1.0, 0.0)
  "ArrowRight" => xy(1.0, 0.0)
  "ArrowUp"    => xy(0.0, -1.0)
  "ArrowDown"  => xy(0.0, 1.0)
  else         => none
}

pub fn press_key(event: KeyEvent) {
  if event.in_text_field or event.alt or event.meta or direction_of(event.key) is none { return }
  event.prevent_default()
  @held_keys.add(event.key)
}

pub fn release_key(event: KeyEvent) { @held_keys.swap_remove(event.key) }

// A key that's let go in another window is never reported.
task release_keys_on_blur {
  loop {
    await Window.wait_for(["blur"])
    @held_keys = Set<Text>()
  }
}

pub fn move_by_keys(seconds: F64) {
  if @held_keys.is_empty() { return }
  var way = Vector {}
  for key in @held_keys { way += direction_of(key) else Vector {} }
  next = (@position else xy(width, height) / 2.0) + way.with_length(key_speed * seconds)
  @position = xy(next.x.clamp(0.0, width), next.y.clamp(0.0, height))
}
