import ./toy { Toy }

test "each solution strikes its pose in par, and no sooner" {
  for puzzle in Puzzle.all {
    var toy = Toy(6)
    for move in puzzle.solution() {
      expect not puzzle.poster().matches(toy.ladder) and toy.apply(move)
      _ = toy.advance(4000.0)
      expect not toy.is_moving()
    }

    expect puzzle.poster().matches(toy.ladder)
    expect toy.ladder.move_count == puzzle.par and puzzle.solution().size == puzzle.par
    for at, block in toy.ladder.blocks { expect block.shows(puzzle.face_in_solution(at)) }
  }
}

test "there are at least ten puzzles, in order of par, and at least three have a par of 8 or more" {
  pars = Puzzle.all.map(puzzle => puzzle.par)
  expect pars.size >= 10 and pars == pars.sorted() and pars.count(par => par >= 8) >= 3
}

test "every kind of move that can help is in some solution" {
  moves = Puzzle.all.flat_map(puzzle => puzzle.solution())
  expect moves.has(tip) and moves.has(:add_block) and moves.has(:remove_block)
  expect moves.any(move => move is :pinch(_)) and moves.any(move => move is :tuck(_, _))
  expect moves.any(move => move is :choose(_))
}

test Puzzle.stars {
  :concertina, 8   => 3
  :concertina, 9   => 3
  :concertina, 10  => 2
  :concertina, 11  => 2
  :concertina, 12  => 1
  :concertina, 500 => 1
}

expect Puzzle.half_and_half.next() == :role_reversal
  and Puzzle.grand_finale.next() == :half_and_half
