import ./block { half_turn }

// The proof would say nothing if no list of moves could meet its condition.
test "each solution, with its waves spelled out, is a replay that the proof is about" {
  for puzzle in Puzzle.all {
    var moves = List<Move>()
    for move in puzzle.solution() {
      moves.push(move)
      for at in 0..12 {
        if at > 0 { moves.push(:topple(at)) }
        moves.push(:swing(at, half_turn))
      }
    }

    ladder = replay(moves)
    expect puzzle.poster().matches(ladder) and not can_fall(ladder)
    expect ladder.move_count == puzzle.par
  }
}
