// The state of the show, and the clock that runs it.
import ./block { Turn }
import ./clatter
import ./geometry
import ./hinge
import ./ladder { Move }
import ./narration
import ./puzzle { opening_length }
import ./ribbon { Ticket }
import ./sway { Sway }
import ./toy { Toy }

const slow_motion_rate = 0.2

// A tumble is easiest to follow from a little to one side.
const best_yaw = -30
const widest_front_yaw = 60

// A hidden tab gets no frames, and the wave should still be there when the audience comes back.
const longest_frame_ms = 50.0

var plaything = Toy(opening_length)

pub var rocking = Sway()
pub var is_slow = false

// How far the ladder is turned to one side, in degrees.
pub var yaw = best_yaw

pub live ladder = @plaything.ladder
pub live paintwork = @ladder.paintwork
pub live poses = geometry.poses(@ladder)
live is_moving = @plaything.is_moving()
pub live is_backed_up = @plaything.is_backed_up()
pub live caption = narration.caption(@plaything)

pub fn tip() { @plaything.tip() }

pub fn send_three_waves() {
  for _ in 0..3 { tip() }
}

pub fn hold_top(angle: Turn) { @plaything.hold_top(angle) }

pub fn let_go() { @plaything.let_go() }

pub fn find(ticket: Ticket) { @plaything.find(ticket) }

// Does nothing if the rules refuse the move.
pub fn attempt(move: Move) { _ = @plaything.apply(move) }

pub fn toggle_pinch(at: Int) {
  attempt(if @ladder.is_pinched(at) { :release(at) } else { :pinch(at) })
}

pub fn toggle_slow_motion() { @is_slow = not @is_slow }

pub fn turn_to(degrees: Int) { @yaw = degrees }

pub fn face_the_audience() {
  if @yaw.abs() > widest_front_yaw { @yaw = best_yaw }
}

task run_clock {
  run while @is_moving or not @rocking.is_still()

  var last_frame = await Window.next_frame()
  loop {
    now = await Window.next_frame()
    pass_time(min(now - last_frame, longest_frame_ms))
    last_frame = now
  }
}

fn pass_time(frame_ms: F64) {
  ms = if @is_slow { frame_ms * slow_motion_rate } else { frame_ms }
  @rocking.advance(ms)
  if not @is_moving { return }
  for at in @plaything.advance(ms) {
    // A block falls forward when it's turning the inside of its lower hinge away.
    @rocking.jolt(@ladder.blocks[at].goal != hinge.inner_face(at))
    clatter.clack(at)
  }
}
