// Everything that someone can do to the toy, as steps for the tests to generate or take by hand.
import ./attempt { Attempt }
import ./block { Turn, half_turn }
import ./gesture { Gesture }
import ./ladder { Ladder }
import ./outfit { Outfit }
import ./ribbon { Ribbon, Strand, Ticket }
import ./toy { Toy }

pub type Position = Int where 0 <= it < 12

pub type Play =
  | tip
  | hold(Turn)
  | let_go
  | pinch(Position)
  | release(Position)
  | add
  | remove
  | choose(Outfit)
  | switch_parade
  | tuck(Ticket, Position, Strand)
  | pull(Ticket)
  | find(Ticket)
  | wait(u8)
  // This takes long enough to matter, which few generated waits do.
  | tip_and_watch

pub fn play(edit toy: Toy, step: Play) {
  match step {
    :tip => toy.tip()
    :hold(angle) => toy.hold_top(angle)
    :let_go => toy.let_go()
    :pinch(at) => _ = toy.apply(:pinch(at))
    :release(at) => _ = toy.apply(:release(at))
    :add => _ = toy.apply(:add_block)
    :remove => _ = toy.apply(:remove_block)
    :choose(outfit) => _ = toy.apply(:choose(outfit))
    :switch_parade => _ = toy.apply(:switch_parade)
    :tuck(ticket, hinge, strand) => _ = toy.apply(:tuck(ticket, Ribbon { hinge, strand }))
    :pull(ticket) => _ = toy.apply(:pull(ticket))
    :find(ticket) => toy.find(ticket)
    :wait(time) => _ = toy.advance(F64(time) * 4.0)
    :tip_and_watch => {
      toy.tip()
      _ = toy.advance(900.0)
    }
  }
}

// Turns one block right over, with no toy to time it.
pub fn tumble(edit ladder: Ladder, at: Int) {
  expect ladder.apply(:topple(at))
  expect ladder.apply(:swing(at, half_turn))
}

// Lets everything stop after each gesture.
pub fn play_out(edit attempt: Attempt, gestures: List<Gesture>) {
  for gesture in gestures {
    attempt.perform(gesture)
    _ = attempt.advance(5000.0)
  }
}
