// The proof that Find works from start to finish, whatever state the toy is in. The page runs none
// of this, but show.stet makes the same calls.
import ./ribbon { Ticket }
import ./settling { never_jams }
import ./toy { Toy }

// Presses Find, runs the clock until the toy stops, and pulls the ticket out. The frames take these
// times by turns, in milliseconds, so they needn't be even.
pub fn find_and_pull(take toy: Toy, ticket: Ticket, frames: [F64]) -> Bool {
  require toy.ladder.tucked.has(ticket)
  require frames.size > 0 and frames.all(ms => 0.001 <= ms <= 1000.0)
  claim result
  claim terminates
  claim never panics

  toy.find(ticket)
  var next = 0
  while toy.is_moving() {
    invariant toy.is_finding(ticket) and 0 <= next < frames.size
    decreases toy.work()

    _ = toy.advance(frames[next])
    next = (next + 1) % frames.size
  }

  proof if not toy.ladder.is_at_rest() { never_jams(toy.ladder) }
  toy.ladder.is_at_rest() and toy.apply(:pull(ticket))
}
