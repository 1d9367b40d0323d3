// A browser sends no click for a tap while two fingers are down, as when one of them holds a block.
// So the page sends those clicks itself, and each control needs only its `on.click`.
import browser

const controls = "button, label"

// Whether there have been two fingers down at once, since the screen was last clear of them.
var is_crowded = false

pub fn land(handle: EventHandle) {
  touch = browser.event_of(handle)?.as<TouchEvent>() else return
  @is_crowded = touch.touches.size > 1
}

// A finger that scrolls or zooms the page is canceled, and never gets here.
pub fn lift(event: PointerEvent) {
  if not (event.touch and @is_crowded) { return }
  touched = browser.event_of(event.handle)?.target?.as<Node>() else return
  for at, control in document.query_selector_all(controls) {
    if control.contains(touched) and is_over(event, control) { Window.click_match(controls, at) }
  }
}

// A control hears a finger lift even after the finger has slid off it.
fn is_over(event: PointerEvent, control: Element) -> Bool {
  box = control.get_bounding_client_rect()
  box.left <= event.client_x <= box.right and box.top <= event.client_y <= box.bottom
}
