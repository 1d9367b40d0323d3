import ./block { half_turn }
import ./player { play_out }
import ./ribbon { Ribbon }

test "a wave that passes through the pose doesn't solve it, however short the frames" {
  var attempt = Attempt(:half_and_half, is_helped: false)
  attempt.perform(:tip)
  while attempt.toy.is_moving() { _ = attempt.advance(1.0) }
  expect attempt.solved_in is none and attempt.count() == 1
}

test "a pose isn't struck until the hand lets go of the top block" {
  var attempt = Attempt(:half_and_half, is_helped: false)
  play_out(edit attempt, [:make(:pinch(3)), :hold_top(half_turn)])
  expect attempt.puzzle.poster().matches(attempt.toy.ladder) and attempt.score() is none
  attempt.perform(:let_go)
  expect attempt.score() == Score { puzzle: :half_and_half, moves: 2 }
}

test "a tip that's still waiting puts off the verdict, and spoils the pose if it has room" {
  var attempt = Attempt(:half_and_half, is_helped: false)
  for gesture in [Gesture.make(:pinch(3)), :tip, :tip] { attempt.perform(gesture) }
  for _ in 0..300 { _ = attempt.advance(16.0) }
  expect attempt.solved_in is none and attempt.count() == 3
}

test "a move that sets nothing going can solve a puzzle, with no time passing" {
  var attempt = Attempt(:low_tide, is_helped: false)
  play_out(edit attempt, [:make(:remove_block), :make(:choose(:mermaid)), :tip])
  attempt.perform(:make(:tuck(:mint, Ribbon { hinge: 3, strand: :left })))
  expect attempt.solved_in == 4
}

test "the score stays fixed, even if the pose is struck again" {
  var attempt = Attempt(:half_and_half, is_helped: false)
  play_out(edit attempt, [:make(:pinch(3)), :tip, :make(:release(3)), :tip, :make(:pinch(3)), :tip])
  expect is_struck(attempt.puzzle, attempt.toy) and attempt.count() == 2
}

test "Show me solves each puzzle in par, however often it's prompted, and earns no score" {
  for puzzle in Puzzle.all {
    var attempt = Attempt(puzzle, is_helped: true)
    while attempt.moves_shown is not none {
      attempt.show_next_move()
      _ = attempt.advance(100.0)
    }

    expect attempt.solved_in == puzzle.par and attempt.score() is none
  }
}

test "a refused move doesn't stop Show me, and one that's taken does" {
  var attempt = Attempt(:concertina, is_helped: true)
  attempt.show_next_move()
  play_out(edit attempt, [:make(:choose(:ringmaster)), :make(:choose(:sorceress))])
  play_out(edit attempt, [:make(:switch_parade), :let_go])
  expect attempt.moves_shown == 1
  play_out(edit attempt, [each(:tip, :hold_top(10), :make(:pinch(2)))])
  stopped = copy attempt
  attempt.show_next_move()
  expect attempt.moves_shown is none and attempt == stopped
}

test "a puzzle refuses the parade, which would solve it under par" {
  rose = Gesture.make(:tuck(:rose, Ribbon { hinge: 1, strand: :middle }))
  gestures: List<Gesture> = [
    :make(:switch_parade), :make(:add_block), :tip, rose, :tip, :make(:pinch(5)), :tip,
    :make(:pinch(2)), :tip,
  ]

  var free_toy = Toy(6)
  for gesture in gestures {
    _ = gesture.perform(edit free_toy)
    _ = free_toy.advance(5000.0)
  }

  expect is_struck(:concertina, free_toy) and free_toy.ladder.move_count == 8

  var attempt = Attempt(:concertina, is_helped: false)
  play_out(edit attempt, gestures)
  expect attempt.solved_in is none and attempt.count() == 8
  expect attempt.toy.ladder.paintwork == Toy(6).ladder.paintwork
}
