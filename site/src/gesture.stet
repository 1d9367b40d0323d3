// Everything that a visitor can do to a toy.
import ./block { Turn }
import ./ladder { Move }
import ./ribbon { Ticket }
import ./toy { Toy }

pub type Gesture = tip | hold_top(Turn) | let_go | find(Ticket) | make(Move)

// Returns whether the visitor took a hand in the play. Letting go doesn't, nor does a refused move.
pub fn Gesture.perform(self, edit toy: Toy) -> Bool {
  match self {
    :tip => toy.tip()
    :hold_top(angle) => toy.hold_top(angle)
    :let_go => toy.let_go()
    :find(ticket) => toy.find(ticket)
    :make(move) => return toy.apply(move)
  }

  self != :let_go
}
