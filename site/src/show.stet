// The state of the show, and the clock that runs it.
import ./block { Turn }
import ./geometry
import ./ladder { Move }
import ./narration
import ./outfit { Outfit, Paintwork }
import ./ribbon { Ticket }
import ./toy { Toy }

const opening_length = 6

// A hidden tab gets no frames, and the wave should still be there when the audience comes back.
const longest_frame_ms = 50.0

var plaything = Toy(opening_length)

pub var paintwork = Paintwork()

pub live ladder = @plaything.ladder
pub live poses = geometry.poses(@ladder)
pub live is_moving = @plaything.is_moving()
pub live is_backed_up = @plaything.is_backed_up()
pub live caption = narration.caption(@plaything, @paintwork)

pub fn tip() { @plaything.tip() }

pub fn hold_top(angle: Turn) { @plaything.hold_top(angle) }

pub fn let_go() { @plaything.let_go() }

pub fn find(ticket: Ticket) { @plaything.find(ticket) }

pub fn paint_back(choice: Outfit) { @paintwork.repaint(@ladder.top().goal.other(), choice) }

// Does nothing if the rules refuse the move.
pub fn attempt(move: Move) { _ = @plaything.apply(move) }

pub fn toggle_pinch(at: Int) {
  attempt(if @ladder.allows(:release(at)) { :release(at) } else { :pinch(at) })
}

task run_clock {
  run while @is_moving

  var last_frame = await Window.next_frame()
  loop {
    now = await Window.next_frame()
    pass_time(min(now - last_frame, longest_frame_ms))
    last_frame = now
  }
}

fn pass_time(ms: F64) { _ = @plaything.advance(ms) }
