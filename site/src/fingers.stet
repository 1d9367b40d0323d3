// Gives each press to what's drawn under its center. A browser gives a touch to the likeliest
// control that any part of the finger covers, and sends no click while two fingers are down. That's
// put right here, so each control needs only its `on.click`.
import browser
import ./hand

const controls = "button, label"

// A finger that has come down, and the control that was under its center.
data Finger { control: Element? }

// The key is the pointer's id.
var fingers_down = Map<Int, Finger>()

// Whether there have been two fingers down at once, since the screen was last clear of them.
var is_crowded = false

// A finger that has lifted alone. The browser sends a click next, if it takes that for a tap.
var lifted: Finger? = none

pub fn count(handle: EventHandle) {
  touch = browser.event_of(handle)?.as<TouchEvent>() else return
  @is_crowded = touch.touches.size > 1
}

// These hear each event before any control or dialog does.
pub fn listen() {
  document.on_pointerdown(event => land(event), capture: true)
  document.on_pointerup(event => lift(event), capture: true)
  document.on_pointercancel(event => forget(event), capture: true)
  document.on_click(event => correct(event), capture: true)
}

fn land(event: browser.PointerEvent) {
  @lifted = none
  pressed = under_center(event) else return
  control = pressed.closest(controls)
  if event.pointer_type == "touch" { @fingers_down[event.pointer_id] = Finger { control } }
  if control is none { hand.press(pressed, event) }
}

fn under_center(event: browser.PointerEvent) -> Element? {
  if event.pointer_type != "touch" { return event.target?.as<Element>() }
  document.element_from_point(event.client_x, event.client_y)
}

fn lift(event: browser.PointerEvent) {
  finger = @fingers_down.swap_remove(event.pointer_id) else return
  if not @is_crowded {
    @lifted = finger
  } else if finger.control is some(control) and is_over(event, control) {
    click(control)
  }
}

// A finger that scrolls or zooms the page is canceled, and never lifts.
fn forget(event: browser.PointerEvent) { _ = @fingers_down.swap_remove(event.pointer_id) }

// A finger may have slid off the control that it came down on.
fn is_over(event: browser.PointerEvent, control: Element) -> Bool {
  box = control.get_bounding_client_rect()
  box.left <= event.client_x <= box.right and box.top <= event.client_y <= box.bottom
}

fn correct(event: browser.PointerEvent) {
  if event.detail == 0 { return }  // It came from a key, or from `click`.
  finger = @lifted.take() else return
  if event.target?.as<Element>()?.closest(controls) == finger.control { return }
  event.prevent_default()
  event.stop_propagation()
  if finger.control is some(control) { click(control) }
}

fn click(control: Element) {
  for at, found in document.query_selector_all(controls) {
    if found == control { Window.click_match(controls, at) }
  }
}
