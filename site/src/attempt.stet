// One go at a puzzle, by the visitor or by Show me.
import ./gesture { Gesture }
import ./ladder { opening_length }
import ./puzzle { Puzzle }
import ./toy { Toy, can_fall }

// Only an attempt can make a score.
pub type Score { pub readonly puzzle: Puzzle, pub readonly moves: Int }

pub type Attempt {
  pub readonly puzzle: Puzzle,
  pub readonly toy: Toy,
  // Whether Show me began this attempt.
  pub readonly is_helped: Bool,
  // While Show me is playing, this is how many of its moves it has made.
  pub readonly moves_shown: Size?,
  // What the count was when the pose was first struck.
  pub readonly solved_in: Int? = none,
}
  // No pose goes unnoticed.
  claim if is_struck(@puzzle, @toy) { @solved_in is not none }
  // Show me never plays in an attempt that could earn a score.
  claim @is_helped or @moves_shown is none
  // It's played by a puzzle's rules, which is what par.stet's proof counts on.
  claim @toy.ladder.is_puzzle

pub fn Attempt.new(puzzle: Puzzle, is_helped: Bool) -> Attempt {
  claim result.puzzle == puzzle and result.is_helped == is_helped and result.solved_in is none
  claim result.toy.ladder.blocks.size == 6
    and result.toy.ladder.is_at_rest()
    and result.count() == 0
  claim (result.moves_shown is not none) == is_helped

  moves_shown: Size? = if is_helped { 0 } else { none }
  Attempt { puzzle, toy: Toy(opening_length, is_puzzle: true), is_helped, moves_shown }
}

pub fn is_struck(puzzle: Puzzle, toy: Toy) -> Bool {
  claim result
    == (puzzle.poster().matches(toy.ladder)
      and not can_fall(toy.ladder)
      and toy.tips_to_land() == 0
      and not toy.is_held())

  not toy.is_moving() and puzzle.poster().matches(toy.ladder)
}

pub fn Attempt.count(self) -> Int { @solved_in else @toy.ladder.move_count }

pub fn Attempt.score(self) -> Score? {
  claim (result is none) == (@is_helped or @solved_in is none)
  claim if result is some(score) { score.puzzle == @puzzle and score.moves == @solved_in }

  if @is_helped { return none }
  Score { puzzle: @puzzle, moves: try @solved_in }
}

// Whether `now` is the same attempt as `was`, and is solved just if it was already, or has struck
// the pose. A score never changes.
pub spec fn carries_on(was: Attempt, now: Attempt) -> Bool {
  now.puzzle == was.puzzle
    and now.is_helped == was.is_helped
    and now.solved_in == match was.solved_in {
      some(moves) => some(moves)
      none => if is_struck(now.puzzle, now.toy) { some(now.toy.ladder.move_count) } else { none }
    }
}

pub fn Attempt.perform(edit self, gesture: Gesture) {
  claim carries_on(old self, self)

  // A visitor's own move stops Show me.
  spec is_a_move = match gesture {
    :let_go => false
    :make(move) => (old @toy).ladder.allows(move)
    else => true
  }

  claim @moves_shown == if is_a_move { none } else { old @moves_shown }

  if gesture.perform(edit @toy) { @moves_shown = none }
  @solved_in = judge(@puzzle, @toy, @solved_in)
}

// Lets time pass, and returns the positions of the blocks that landed.
pub fn Attempt.advance(edit self, ms: F64) -> List<Int> {
  claim carries_on(old self, self) and @moves_shown == old @moves_shown

  landed = @toy.advance(ms)
  @solved_in = judge(@puzzle, @toy, @solved_in)
  landed
}

// Has Show me make its next move once everything has stopped, or finish if it has none left.
pub fn Attempt.show_next_move(edit self) {
  claim carries_on(old self, self)
  claim if old @moves_shown is none or (old @toy).is_moving() { identical(self, old self) }

  shown = @moves_shown else return
  if @toy.is_moving() { return }
  move = @puzzle.solution().get(shown) else {
    @moves_shown = none
    return
  }

  _ = @toy.apply(move)
  @moves_shown = shown + 1
  @solved_in = judge(@puzzle, @toy, @solved_in)
}

fn judge(puzzle: Puzzle, toy: Toy, solved_in: Int?) -> Int? {
  if solved_in is none and is_struck(puzzle, toy) { toy.ladder.move_count } else { solved_in }
}
