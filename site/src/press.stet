// Follows each press of a mouse, a pen or a finger from start to end, in the order of this file.
//
// A press on a lower block pinches it, and one on the top block is passed to the hand. One on a
// control is left to that control's `on.click`, which a touch doesn't always reach. A browser gives
// a touch to the likeliest control that any part of the finger covers, and sends no click while two
// fingers are down. So each finger is noted here, and its click goes to what's under its center.
import browser
import ./hand
import ./show

const controls = "button, label"

// These are as for a lone finger: how far it may stray in a tap, and how soon it may tap again.
const stray_pixels = 15.0
const double_tap_time = 500ms

// Where a finger came down, and the control that it's pressing.
data Finger { x: F64, y: F64, control: Element? }

// The key is the pointer's id.
var fingers_down = Map<Int, Finger>()

// Whether there have been two fingers down at once, since the screen was last clear of them.
var is_crowded = false

// A finger that has lifted alone. The browser sends a click next, if it takes that for a tap.
var lifted: Finger? = none

// The last tap, while it could still be the first half of a double tap.
var last_tap: Finger? = none

// These hear each event before any control or dialog does.
pub fn listen() {
  document.on_pointerdown(event => begin(event), capture: true)
  document.on_pointermove(event => move(event), capture: true)
  document.on_pointerup(event => end(event), capture: true)
  document.on_pointercancel(event => cancel(event), capture: true)
  document.on_click(event => correct_click(event), capture: true)
}

fn begin(event: browser.PointerEvent) {
  @lifted = none
  pressed = if event.pointer_type == "touch" { put_finger_down(event) } else { target_of(event) }
  if pressed is some(element) and element.closest(controls) is none { press_block(element, event) }
}

// Notes a new finger, and returns what it's pressing, if anything.
fn put_finger_down(event: browser.PointerEvent) -> Element? {
  (x, y) = (event.client_x, event.client_y)
  under = document.element_from_point(x, y)
  is_ignored = is_rest_of_double_tap(x, y, under?.closest(controls))
  pressed = if is_ignored { none } else { under }
  @fingers_down[event.pointer_id] = Finger { x, y, control: pressed?.closest(controls) }
  @is_crowded = not event.is_primary
  pressed
}

// A pinch takes hold as the pointer goes down, so that it can catch a block in midair.
fn press_block(pressed: Element, event: browser.PointerEvent) {
  if event.button != 0 { return }
  for at, block in document.query_selector_all(".spotlight .block") {
    if not block.contains(pressed) { continue }
    if at > 0 {
      show.toggle_pinch(at)
    } else if hand.grab(event.pointer_id, event.client_y) {
      // With this, a drag belongs to the block even after the pointer has left it.
      block.set_pointer_capture(event.pointer_id)
    }
  }
}

fn move(event: browser.PointerEvent) {
  if hand.has(event.pointer_id) { hand.drag(event.pointer_id, event.client_y) }
}

fn end(event: browser.PointerEvent) {
  lift_finger(event)
  hand.release(event.pointer_id)
}

// A finger that hasn't strayed is a tap. In a crowd, the browser won't send its click.
fn lift_finger(event: browser.PointerEvent) {
  finger = @fingers_down.swap_remove(event.pointer_id) else return
  if not @is_crowded { @lifted = finger }
  if not finger.is_near(event.client_x, event.client_y) { return }
  remember(finger)
  if @is_crowded { finger.click() }
}

// A press that's interrupted, or that scrolls or zooms the page, is canceled in place of ending.
fn cancel(event: browser.PointerEvent) {
  _ = @fingers_down.swap_remove(event.pointer_id)
  if hand.has(event.pointer_id) { hand.cancel(event.pointer_id) }
}

// Takes a lone finger's click away from any control but the one that it pressed.
fn correct_click(event: browser.PointerEvent) {
  if event.detail == 0 { return }  // It came from a key, or from `Finger.click`.
  finger = @lifted.take() else return
  if target_of(event)?.closest(controls) == finger.control { return }
  event.prevent_default()
  event.stop_propagation()
  finger.click()
}

// An element's own `click` has to be awaited, and would give the page the Navigation port, which
// can send a visitor to any site. `click_match` needs neither, but takes the control's position
// among the matches. A control that has left the page has none, and isn't clicked.
fn Finger.click(self) {
  for at, found in document.query_selector_all(controls) {
    if @control == found { Window.click_match(controls, at) }
  }
}

// Double taps

action remember(tap: Finger) {
  restart if running

  @last_tap = tap
  await sleep(double_tap_time)
  @last_tap = none
}

// If the first half of a double tap has put something else in its control's place, the second half
// may not have been meant for that. Stet sees to this only for the clicks that the browser sends.
fn is_rest_of_double_tap(x: F64, y: F64, control: Element?) -> Bool {
  first = @last_tap else return false
  if can_follow(aim_of(first.control), aim_of(control)) { return false }
  in_its_place = document.element_from_point(first.x, first.y)?.closest(controls)
  is_same_place = first.is_near(x, y) or (control is not none and control == in_its_place)
  is_same_place and in_its_place != first.control
}

// What a tap is on. A tucked ticket is a control too, but a block isn't.
type Aim = tucked_ticket | other_control | no_control

fn aim_of(control: Element?) -> Aim {
  element = control else return :no_control
  if element.matches(".tucked") { :tucked_ticket } else { :other_control }
}

// Whether a second tap is taken whatever the first has done. A double tap on a ticket is two
// presses, as a double click is: it pulls the ticket out, and then presses the block beneath.
table can_follow(first: Aim, second: Aim) -> Bool {
  :no_control    | _           => true
  :tucked_ticket | :no_control => true
  _              | _           => false
}

fn Finger.is_near(self, x: F64, y: F64) -> Bool { (x - @x).hypot(y - @y) <= stray_pixels }

fn target_of(event: browser.PointerEvent) -> Element? { event.target?.as<Element>() }
