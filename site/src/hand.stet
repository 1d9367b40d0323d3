// What a mouse or a finger does to the blocks.
import browser
import ./block { Turn, half_turn }
import ./show

// A press that moves fewer pixels than this is a click.
const shortest_drag = 6.0
const pixels_for_half_turn = 150.0

// A press on the top block. The block turns freely until the press becomes a drag, and `caught_at`
// is where it stood then.
data Press { pointer: Int, y: F64, caught_at: Turn? = none }

// Several fingers can be tapping it at once, but a drag has it to itself.
var presses = List<Press>()

// A pinch takes hold as the pointer goes down, so that it can catch a block in midair.
pub fn press(pressed: Element, event: browser.PointerEvent) {
  if event.button != 0 { return }
  for at, block in document.query_selector_all(".spotlight .block") {
    if not block.contains(pressed) { continue }
    if at > 0 {
      show.toggle_pinch(at)
    } else if @presses.all(other => other.caught_at is none) {
      // With this, a drag goes on after the pointer has left the block.
      block.set_pointer_capture(event.pointer_id)
      @presses.push(Press { pointer: event.pointer_id, y: event.client_y })
    }
  }
}

// A drag either up or down turns the block over, and coming back turns it back.
pub fn move(event: PointerEvent) {
  current = press_by(event) else return
  pixels = (event.client_y - current.y).abs()
  if pixels < shortest_drag and current.caught_at is none { return }
  from = current.caught_at else show.ladder.top().turn
  @presses = [Press { ..current, caught_at: from }]
  direction = if from * 2 < half_turn { 1.0 } else { -1.0 }
  angle = F64(from) + direction * pixels * F64(half_turn) / pixels_for_half_turn
  show.hold_top(angle.to_int_clamped(0, half_turn))
}

pub fn lift(event: PointerEvent) {
  current = press_by(event) else return
  cancel(event)
  if current.caught_at is none { show.tip() }
}

pub fn cancel(event: PointerEvent) {
  @presses.retain(other => other.pointer != event.id)
  if @presses.is_empty() { show.let_go() }
}

// A button that's let go in another window is never reported.
task let_go_on_leaving {
  loop {
    await Window.wait_for(["blur"])
    open_hand()
  }
}

fn press_by(event: PointerEvent) -> Press? {
  @presses.first_where(current => current.pointer == event.id)
}

// Ends any press on the top block. Its pointer does nothing more until it presses again.
pub fn open_hand() {
  @presses = []
  show.let_go()
}
