// The state of the show, and the clock that runs it.
import ./block { Turn }
import ./clatter
import ./geometry
import ./hinge
import ./ladder { Move }
import ./narration
import ./puzzle { Puzzle }
import ./ribbon { Ticket }
import ./sway { Sway }
import ./theater { Bill, Theater }

const slow_motion_rate = 0.2

// A tumble is easiest to follow from a little to one side.
const best_yaw = -30
const widest_front_yaw = 60

// A hidden tab gets no frames, and the wave should still be there when the audience comes back.
const longest_frame_ms = 50.0

var house = Theater()

pub var rocking = Sway()
pub var is_slow = false

// How far the ladder is turned to one side, in degrees.
pub var yaw = best_yaw
var free_play_yaw = best_yaw

live plaything = @house.toy()
pub live puzzle = @house.attempt?.puzzle
pub live count = @house.attempt?.count()
pub live score = @house.attempt?.score()
pub live is_solved = @house.attempt?.solved_in is not none
pub live is_showing = @house.attempt?.moves_shown is not none
pub live bests = @house.bests
pub live is_curtain_closed = @house.is_curtain_closed
pub live ladder = @plaything.ladder
pub live paintwork = @ladder.paintwork
pub live poses = geometry.poses(@ladder)
pub live is_moving = @plaything.is_moving()
pub live is_backed_up = @plaything.is_backed_up()

pub live caption = match @house.attempt {
  some(current) => narration.in_a_puzzle(current)
  none => narration.caption(@plaything)
}

pub fn tip() { @house.perform(:tip) }

pub fn send_three_waves() {
  for _ in 0..3 { tip() }
}

pub fn hold_top(angle: Turn) { @house.perform(:hold_top(angle)) }

pub fn let_go() { @house.perform(:let_go) }

pub fn find(ticket: Ticket) { @house.perform(:find(ticket)) }

// Does nothing if the rules refuse the move.
pub fn make_move(move: Move) { @house.perform(:make(move)) }

pub fn toggle_pinch(at: Int) {
  make_move(if @ladder.is_pinched(at) { :release(at) } else { :pinch(at) })
}

pub fn toggle_slow_motion() { @is_slow = not @is_slow }

pub fn turn_to(degrees: Int) { @yaw = degrees }

pub fn face_the_audience() {
  if @yaw.abs() > widest_front_yaw { @yaw = best_yaw }
}

pub fn show_next_move() { @house.show_next_move() }

pub fn recall_best(solved: Puzzle, moves: Int) { @house.recall_best(solved, moves) }

pub fn close_curtain() {
  if not @is_curtain_closed and @puzzle is none { @free_play_yaw = @yaw }
  @house.close_curtain()
}

pub fn put_on(bill: Bill) {
  @house.put_on(bill)
  @yaw = if bill == :free_play { @free_play_yaw } else { best_yaw }
  @rocking = Sway()
}

pub fn open_curtain() { @house.open_curtain() }

task run_clock {
  run while not @is_curtain_closed and (@is_moving or not @rocking.is_still())

  var last_frame = await Window.next_frame()
  loop {
    now = await Window.next_frame()
    pass_time(min(now - last_frame, longest_frame_ms))
    last_frame = now
  }
}

fn pass_time(frame_ms: F64) {
  ms = if @is_slow { frame_ms * slow_motion_rate } else { frame_ms }
  @rocking.advance(ms)
  if not @is_moving { return }
  for at in @house.advance(ms) {
    // A block falls forward when it's turning the inside of its lower hinge away.
    @rocking.jolt(@ladder.blocks[at].goal != hinge.inner_face(at))
    clatter.clack(at)
  }
}
