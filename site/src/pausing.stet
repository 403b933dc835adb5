// The day waits while the player writes.
import browser

import ./game

// Goes round a field, which pauses the day whenever it's used, even if it has the focus already.
//
// On an upright phone a pause moves the fields down, so one that came before a tap's mousedown
// would send that tap elsewhere. A second finger makes no mousedown, so it counts as it's lifted.
pub view Pausing(children: view()) {
  <span
    style.display="contents"
    on.focusin={game.pause()}
    on.keydown={game.pause()}
    on.mousedown={game.pause()}
    on.pointerup={if is_second_finger(event) { game.pause() }}
  >
    children()
  </span>
}

fn is_second_finger(event: PointerEvent) -> Bool {
  browser.event_of(event.handle)?.as<browser.PointerEvent>()?.is_primary == false
}
