// A button that a finger can press while others are down.
import browser

import ./rules/vector { Vector, xy }

// In pixels. A browser gives a button a finger that lands just beside it, which hasn't slid off
// until it has gone this far.
const least_slide = 10.0

data Finger { id: Int, landed_at: Vector }

// A browser makes no click for a finger while another is down, so each finger's press counts as
// it's lifted, and its click never does.
pub view Button(disabled: Bool = false, on.press, children: view(), ...button) {
  // The finger that will press the button if it's lifted.
  var finger: Finger? = none

  // Whether the next click would be a finger's. `finger` can't tell that, since it's gone before
  // its click comes, and a mouse can click while it's down.
  var is_click_unwanted = false

  fn land(event: PointerEvent) {
    @is_click_unwanted = event.touch
    if event.touch and not disabled {
      @finger = Finger { id: event.id, landed_at: xy(event.client_x, event.client_y) }
    }
  }

  // With on.pointermove in the markup, a mouse that was let go elsewhere would still click.
  fn follow(element: HTMLElement) {
    element.on_pointermove(event => {
      if @finger is some(finger) and finger.id == event.pointer_id {
        at = xy(event.client_x, event.client_y)
        if finger.landed_at.distance_to(at) > least_slide and not is_over(element, at) {
          @finger = none
        }
      }
    })
  }

  fn lift(event: PointerEvent) {
    if @finger?.id != event.id { return }
    @finger = none
    if disabled or document.query_selector("dialog[open]") is not none { return }
    element = browser.event_of(event.handle)?.current_target?.as<HTMLElement>() else return
    element.focus(prevent_scroll: true)
    on.press()
  }

  // A finger's click would go to whatever its press has put under it, such as a question's Yes.
  fn prevent_click(event: BasicEvent) {
    if @is_click_unwanted { event.prevent_default() }
  }

  fn click(event: PointerEvent) {
    // A key's click has a count of 0. No pointer lands for it, so the last may have been a finger.
    is_by_key = event.click_count == 0
    if is_by_key or not @is_click_unwanted { on.press() }
  }

  <button
    ...
    type="button"
    disabled={disabled}
    on.mount={follow(element)}
    on.pointerdown={land(event)}
    on.pointerup={lift(event)}
    on.touchend={prevent_click(event)}
    on.click={click(event)}
  >
    children()
  </button>
}

fn is_over(element: HTMLElement, at: Vector) -> Bool {
  box = element.get_bounding_client_rect()
  box.left <= at.x <= box.right and box.top <= at.y <= box.bottom
}
