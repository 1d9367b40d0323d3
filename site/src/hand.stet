// The hand on the top block. press.stet says what each pointer there does, and that becomes a tip
// or a drag here.
import ./block { Turn, half_turn }
import ./show

// A press that moves fewer pixels than this is a click.
const shortest_drag = 6.0
const pixels_for_half_turn = 150.0

// A press on the top block. The block turns freely until the press becomes a drag, and `caught_at`
// is where it stood then.
data Press { pointer: Int, y: F64, caught_at: Turn? = none }

// Several fingers can be tapping it at once, but a drag has it to itself.
var presses = List<Press>()

// Returns false if a drag already has the block.
pub fn grab(pointer: Int, y: F64) -> Bool {
  if @presses.any(other => other.caught_at is not none) { return false }
  @presses.push(Press { pointer, y })
  true
}

pub fn has(pointer: Int) -> Bool { press_by(pointer) is not none }

// A drag either up or down turns the block over, and coming back turns it back.
pub fn drag(pointer: Int, y: F64) {
  current = press_by(pointer) else return
  pixels = (y - current.y).abs()
  if pixels < shortest_drag and current.caught_at is none { return }
  from = current.caught_at else show.ladder.top().turn
  @presses = [Press { ..current, caught_at: from }]
  direction = if from * 2 < half_turn { 1.0 } else { -1.0 }
  angle = F64(from) + direction * pixels * F64(half_turn) / pixels_for_half_turn
  show.hold_top(angle.to_int_clamped(0, half_turn))
}

// A press that never became a drag is a tip.
pub fn release(pointer: Int) {
  current = press_by(pointer) else return
  cancel(pointer)
  if current.caught_at is none { show.tip() }
}

// Ends a press without a tip.
pub fn cancel(pointer: Int) {
  @presses.retain(other => other.pointer != pointer)
  if @presses.is_empty() { show.let_go() }
}

// Ends any press on the top block. Its pointer does nothing more until it presses again.
pub fn open_hand() {
  @presses = []
  show.let_go()
}

// A button that's let go in another window is never reported.
task let_go_on_leaving {
  loop {
    await Window.wait_for(["blur"])
    open_hand()
  }
}

fn press_by(pointer: Int) -> Press? { @presses.first_where(current => current.pointer == pointer) }
