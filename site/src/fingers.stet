// Gives each press to what's drawn under its center, whatever another finger is doing. A browser
// gives a touch to the likeliest control that any part of the finger covers, and sends no click
// while two fingers are down. That's put right here, so each control needs only its `on.click`.
import browser
import ./hand

const controls = "button, label"

// These are as for a lone finger: how far it may stray in a tap, and how soon it may tap again.
const stray_pixels = 15.0
const double_tap_time = 500ms

// Where a finger came down, and the control that it's pressing.
data Finger { x: F64, y: F64, control: Element? }

// The key is the pointer's id.
var fingers_down = Map<Int, Finger>()

// Whether there have been two fingers down at once, since the screen was last clear of them.
var is_crowded = false

// A finger that has lifted alone. The browser sends a click next, if it takes that for a tap.
var lifted: Finger? = none

// The last tap, while it could still be the first half of a double tap.
var last_tap: Finger? = none

// These hear each event before any control or dialog does.
pub fn listen() {
  document.on_pointerdown(event => land(event), capture: true)
  document.on_pointerup(event => lift(event), capture: true)
  document.on_pointercancel(event => forget(event), capture: true)
  document.on_click(event => correct(event), capture: true)
}

fn land(event: browser.PointerEvent) {
  @lifted = none
  pressed = (if event.pointer_type == "touch" { aim(event) } else { target_of(event) }) else return
  if pressed.closest(controls) is none { hand.press(pressed, event) }
}

// Notes a new finger, and returns what it's pressing, if anything.
fn aim(event: browser.PointerEvent) -> Element? {
  (x, y) = (event.client_x, event.client_y)
  pressed = if is_rest_of_double_tap(event) { none } else { document.element_from_point(x, y) }
  @fingers_down[event.pointer_id] = Finger { x, y, control: pressed?.closest(controls) }
  @is_crowded = not event.is_primary
  pressed
}

// If the first half of a double tap has put something else in its control's place, the second half
// wasn't meant for that. Stet sees to this only for the clicks that the browser sends.
fn is_rest_of_double_tap(event: browser.PointerEvent) -> Bool {
  first = @last_tap else return false
  tapped = first.control else return false
  in_its_place = control_at(first.x, first.y)
  if in_its_place == tapped { return false }
  match control_at(event.client_x, event.client_y) {
    some(control) => control == in_its_place or first.is_near(event)
    // A ticket that's tapped twice is pulled out, and then its block is pressed.
    none => first.is_near(event) and not tapped.matches(".tucked")
  }
}

fn lift(event: browser.PointerEvent) {
  finger = @fingers_down.swap_remove(event.pointer_id) else return
  if not @is_crowded { @lifted = finger }
  if not finger.is_near(event) { return }
  remember(finger)
  if @is_crowded { finger.click() }
}

action remember(tap: Finger) {
  restart if running

  @last_tap = tap
  await sleep(double_tap_time)
  @last_tap = none
}

// A finger that scrolls or zooms the page is canceled, and never lifts.
fn forget(event: browser.PointerEvent) { _ = @fingers_down.swap_remove(event.pointer_id) }

fn correct(event: browser.PointerEvent) {
  if event.detail == 0 { return }  // It came from a key, or from `click`.
  finger = @lifted.take() else return
  if target_of(event)?.closest(controls) == finger.control { return }
  event.prevent_default()
  event.stop_propagation()
  finger.click()
}

fn Finger.click(self) {
  for at, found in document.query_selector_all(controls) {
    if @control == found { Window.click_match(controls, at) }
  }
}

fn Finger.is_near(self, event: browser.PointerEvent) -> Bool {
  (event.client_x - @x).hypot(event.client_y - @y) <= stray_pixels
}

fn target_of(event: browser.PointerEvent) -> Element? { event.target?.as<Element>() }

fn control_at(x: F64, y: F64) -> Element? { document.element_from_point(x, y)?.closest(controls) }
