// The fewest moves that each puzzle has been solved in.
import ./puzzle { Puzzle }

pub type Bests { moves: Map<Puzzle, Int> = Map() }

pub fn Bests.new() -> Bests { Bests {} }

pub fn Bests.get(self, puzzle: Puzzle) -> Int? { @moves.get(puzzle) }

pub fn Bests.note(edit self, puzzle: Puzzle, moves: Int) {
  claim is_noted(old self, self, puzzle, moves)

  if @get(puzzle) is some(best) and best <= moves { return }
  @moves[puzzle] = moves
}

// Whether this puzzle has the better of its old best and this score, and no other has changed.
pub spec fn is_noted(was: Bests, now: Bests, puzzle: Puzzle, moves: Int) -> Bool {
  now.get(puzzle) == min(was.get(puzzle) else moves, moves)
    and every other: Puzzle { other == puzzle or now.get(other) == was.get(other) }
}
