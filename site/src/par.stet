// The proof that no puzzle can be solved in fewer moves than its par. The page runs none of this.
// A ladder's blocks, pegs, tickets and outfits have each cost a move, and so has each turn of its
// top block. The waves that it holds tell how many of those there must have been.
import ./block { Face }
import ./ladder { Ladder, Move, opening_length }
import ./puzzle { Puzzle }
import ./settling { after_move }
import ./toy { can_fall }

// Whatever a player does, and however it's timed, comes down to some list of moves.
pub fn replay(moves: [Move]) -> Ladder {
  claim every puzzle: Puzzle {
    if puzzle.poster().matches(result) and not can_fall(result) { result.move_count >= puzzle.par }
  }

  var ladder = Ladder(opening_length, is_puzzle: true)
  var turnovers = List.filled(opening_length, 0)
  for done, move in moves {
    invariant ladder.is_puzzle
    invariant is_history_of(ladder, turnovers) and turnovers.all(count => count <= done)
    invariant least_cost(ladder, turnovers[0]) <= ladder.move_count <= done

    take_move(edit ladder, edit turnovers, move, done)
  }

  prove every puzzle: Puzzle {
    if puzzle.poster().matches(ladder) and not can_fall(ladder) { ladder.move_count >= puzzle.par }
  } by {
    if puzzle.poster().matches(ladder) and not can_fall(ladder) {
      costs_its_par(puzzle, ladder, turnovers)
    }
  }

  ladder
}

fn take_move(edit ladder: Ladder, edit turnovers: List<Int>, move: Move, done: Size) {
  proved require ladder.is_puzzle
  proved require is_history_of(ladder, turnovers) and turnovers.all(count => count <= done)
  proved require least_cost(ladder, turnovers[0]) <= ladder.move_count <= done
  claim ladder.is_puzzle
  claim is_history_of(ladder, turnovers) and turnovers.all(count => count <= done + 1)
  claim least_cost(ladder, turnovers[0]) <= ladder.move_count <= done + 1

  if not ladder.apply(move) { return }
  match move {
    :add_block => turnovers.push(turnovers[turnovers.size - 1])
    :remove_block => turnovers.truncate(turnovers.size - 1)
    :swing(at, _) => if landed_face(ladder, at) != face_after(turnovers[at]) { turnovers[at] += 1 }
    else => {}
  }
}

fn face_after(turnovers: Int) -> Face {
  if turnovers % 2 == 0 { :first } else { :second }
}

// The face that a block last landed on.
fn landed_face(ladder: Ladder, at: Int) -> Face {
  proved require 0 <= at < ladder.blocks.size

  if at == 0 { return ladder.top_face }
  block = ladder.blocks[at]
  if block.is_turning() { block.goal.other() } else { block.goal }
}

// Whether the ladder's blocks can have turned over this many times each.
spec fn is_history_of(ladder: Ladder, turnovers: [Int]) -> Bool {
  turnovers.size == ladder.blocks.size
    and (every at in 0..turnovers.size {
      turnovers[at] >= 0 and face_after(turnovers[at]) == landed_face(ladder, at)
    })
    and (every at in 0..turnovers.size - 1 { 0 <= turnovers[at] - turnovers[at + 1] <= 1 })
    and (every at in 0..turnovers.size - 1 {
      if ladder.blocks[at].is_turning() { ladder.blocks[at + 1].goal == landed_face(ladder, at) }
    })
    and (every _, ribbon in ladder.tucked {
      ribbon.face() == :first
        or turnovers[ribbon.hinge + 1] > 0
        or ladder.blocks[ribbon.hinge + 1].goal == :second
    })
    and (ladder.paintwork.outfit(:first) == :ringmaster or turnovers.all(count => count > 0))
}

spec fn one_if(is_so: Bool) -> Int {
  if is_so { 1 } else { 0 }
}

spec fn peg_count(ladder: Ladder) -> Int { ladder.blocks.count(block => block.is_pinched) }

spec fn least_cost(ladder: Ladder, tips: Int) -> Int {
  tips
    + (ladder.blocks.size - opening_length).abs()
    + peg_count(ladder)
    + one_if(ladder.tucked.has(:gold))
    + one_if(ladder.tucked.has(:rose))
    + one_if(ladder.tucked.has(:mint))
    + one_if(ladder.paintwork.outfit(:first) != :ringmaster)
    + one_if(ladder.paintwork.outfit(:second) != :sorceress)
    + one_if(ladder.waiting is not none)
}

// A ladder that has stopped in a puzzle's pose has cost at least its par.
proof fn costs_its_par(puzzle: Puzzle, ladder: Ladder, turnovers: [Int]) {
  require is_history_of(ladder, turnovers)
  require puzzle.poster().matches(ladder) and not can_fall(ladder)
  claim least_cost(ladder, turnovers[0]) >= puzzle.par

  // A wave stops only at a peg, or behind another wave.
  prove every at in 1..ladder.blocks.size {
    if ladder.hinge(at - 1).has_wave() {
      ladder.is_pinched(at) or (at < ladder.hinge_count() and ladder.hinge(at).has_wave())
    }
  }

  // These only shorten the search, by saying what a poster forces. Under Wraps needs a peg on a
  // block that has already turned over, and the other two need a second peg. The prover soon finds
  // such things for the rest. Give a new puzzle a line here if this lemma then isn't proved, or if
  // `stet prove` starts keeping a file for it in proofs/found.
  if puzzle == :under_wraps { prove ladder.is_pinched(4) and turnovers[4] > 0 }
  if puzzle == :tall_story {
    prove ladder.is_pinched(3) and ladder.is_pinched(7) and peg_count(ladder) >= 2
  }

  if puzzle == :grand_finale {
    prove ladder.is_pinched(2) and ladder.is_pinched(6) and peg_count(ladder) >= 2
  }
}
