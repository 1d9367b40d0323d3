// Which ladder is on stage: the free-play one, or a puzzle's. Gestures and time reach only that
// one, and only while the curtain is open.
import ./attempt { Attempt, carries_on }
import ./bests { Bests, is_noted }
import ./gesture { Gesture }
import ./ladder { opening_length }
import ./puzzle { Puzzle }
import ./toy { Toy }

pub type Bill = free_play | puzzle(Puzzle) | show_me(Puzzle)

pub type Theater {
  pub readonly free_play: Toy,
  // This is none in free play.
  pub readonly attempt: Attempt? = none,
  pub readonly is_curtain_closed: Bool = false,
  pub readonly bests: Bests = Bests(),
}

pub fn Theater.new() -> Theater {
  claim result.attempt is none and result.free_play.ladder.parade == :off

  Theater { free_play: Toy(opening_length) }
}

pub fn Theater.toy(self) -> read Toy {
  if @attempt is some(attempt) { attempt.toy } else { @free_play }
}

// Whether the same ladder is still on stage, and the free-play one is untouched if it's set aside.
spec fn is_same_scene(was: Theater, now: Theater) -> Bool {
  match was.attempt {
    some(begun) => now.attempt is some(attempt)
      and carries_on(begun, attempt)
      and identical(now.free_play, was.free_play)
    none => now.attempt is none
  }
}

// Whether the bests are as they were, apart from the visitor's own solving of the puzzle on stage.
spec fn is_fairly_scored(was: Theater, now: Theater) -> Bool {
  if now.attempt is some(attempt) and not attempt.is_helped and attempt.solved_in is some(moves) {
    is_noted(was.bests, now.bests, attempt.puzzle, moves)
  } else {
    now.bests == was.bests
  }
}

pub fn Theater.perform(edit self, gesture: Gesture) {
  claim is_same_scene(old self, self) and @is_curtain_closed == old @is_curtain_closed
  claim if old @is_curtain_closed {
    identical(self, old self)
  } else {
    is_fairly_scored(old self, self)
  }

  if @is_curtain_closed { return }
  if edit @attempt is some(attempt) {
    attempt.perform(gesture)
  } else {
    _ = gesture.perform(edit @free_play)
  }

  @keep_score()
}

// Lets time pass, and returns the positions of the blocks that landed.
pub fn Theater.advance(edit self, ms: F64) -> List<Int> {
  claim is_same_scene(old self, self) and @is_curtain_closed == old @is_curtain_closed
  claim if old @is_curtain_closed {
    identical(self, old self)
  } else {
    is_fairly_scored(old self, self)
  }

  if @is_curtain_closed { return [] }
  landed = if edit @attempt is some(attempt) { attempt.advance(ms) } else { @free_play.advance(ms) }
  @keep_score()
  landed
}

fn Theater.keep_score(edit self) {
  if @attempt?.score() is some(score) { @bests.note(score.puzzle, score.moves) }
}

// Takes in a score from an earlier visit, or from another tab.
pub fn Theater.recall_best(edit self, puzzle: Puzzle, moves: Int) {
  claim is_noted(old @bests, @bests, puzzle, moves)
  claim identical(self, Theater { ..old self, bests: @bests })

  @bests.note(puzzle, moves)
}

pub fn Theater.show_next_move(edit self) {
  claim is_same_scene(old self, self) and identical(@free_play, old @free_play)
  claim @bests == old @bests
  claim if old @is_curtain_closed { identical(self, old self) }

  if not @is_curtain_closed and edit @attempt is some(attempt) { attempt.show_next_move() }
}

pub fn Theater.close_curtain(edit self) {
  claim identical(self, Theater { ..old self, is_curtain_closed: true })

  @is_curtain_closed = true
}

pub fn Theater.open_curtain(edit self) {
  claim identical(self, Theater { ..old self, is_curtain_closed: false })

  @is_curtain_closed = false
}

// Replaces the ladder on stage.
pub fn Theater.put_on(edit self, bill: Bill) {
  require @is_curtain_closed
  claim identical(self, Theater { ..old self, attempt: @attempt })
  claim @attempt == match bill {
    :free_play => none
    :puzzle(puzzle) => some(Attempt(puzzle, is_helped: false))
    :show_me(puzzle) => some(Attempt(puzzle, is_helped: true))
  }

  @attempt = match bill {
    :free_play => none
    :puzzle(puzzle) => Attempt(puzzle, is_helped: false)
    :show_me(puzzle) => Attempt(puzzle, is_helped: true)
  }
}
