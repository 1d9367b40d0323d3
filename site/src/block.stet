// One block of the ladder, and how far over it has turned.

// Angles are whole tenths of a degree, so that "folded flat" is exact.
pub const half_turn = 1800

// A block never spins. It turns half way over, and the next wave turns it back.
pub type Turn = Int where 0 <= it <= half_turn

// `turn` is where a block stands when this face is toward the audience.
pub table Face | turn: Turn {
  first        | 0
  second       | half_turn
}

pub fn Face.other(self) -> Face {
  if self == :first { :second } else { :first }
}

pub data Block {
  // This is stamped on the block when it's made. The top block is number 1.
  key number: Int,
  // This is the face that the block shows, or will show when it lands.
  goal: Face,
  turn: Turn,
  is_pinched: Bool = false,
}

pub fn Block.new(number: Int, face: Face) -> Block { Block { number, goal: face, turn: face.turn } }

pub fn Block.is_turning(self) -> Bool { @turn != @goal.turn }

// Whether this face is square on to the audience.
pub fn Block.shows(self, face: Face) -> Bool { @turn == face.turn }

pub fn Block.turn_left(self) -> Turn { (@goal.turn - @turn).abs() }

// Turns the block toward its goal, and never past it.
pub fn Block.swing(edit self, amount: Turn) {
  claim @turn_left() == max(old @turn_left() - amount, 0)

  @turn = match @goal {
    :first => max(@turn - amount, 0)
    :second => min(@turn + amount, half_turn)
  }
}
