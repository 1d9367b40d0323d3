// The proof that the costume parade leaves nobody out. The page runs none of this.
import ./ladder { Ladder, Move }
import ./outfit { Outfit }

// The outfit that each tip brings on, until one isn't left to finish. However the ladder is tipped,
// and whatever else is done to it, that comes down to some list of moves.
pub fn outfits_brought_on(take ladder: Ladder, moves: [Move]) -> List<Outfit> {
  require ladder.is_parading() and ladder.is_at_rest()
  require moves.all(move => move is not :choose(_) | :switch_parade)

  // The first is the one that was marked as next, and the rest follow in the wardrobe's order.
  claim if result.size > 0 { result[0] == (old ladder).next_outfit() }
  claim every at in 1..result.size { result[at] == result[at - 1].following() }

  // Any four tips in a row bring on all four outfits.
  claim every first in 0..result.size - 3 {
    every outfit: Outfit {
      any at in first..first + 4 { result[at] == outfit }
    }
  }

  var brought_on = List<Outfit>(), is_unfinished = false
  for move in moves {
    invariant ladder.waiting is none and ladder.parade == if is_unfinished { :due } else { :ready }
    invariant if brought_on.size > 0 { brought_on[0] == (old ladder).next_outfit() }
    invariant every at in 1..brought_on.size { brought_on[at] == brought_on[at - 1].following() }

    // The outfit to be brought on is behind the top block, or in front once that has landed.
    invariant ladder.paintwork.outfit(
      if is_unfinished { ladder.top_face } else { ladder.top_face.other() }
    ) == (brought_on.last()?.following() else (old ladder).next_outfit())

    face = ladder.top_face
    _ = ladder.apply(move)
    if ladder.top_face != face {
      if is_unfinished { break }
      is_unfinished = true
    }

    if is_unfinished and ladder.is_at_rest() {
      brought_on.push(ladder.outfit_on_stage())
      is_unfinished = false
    }
  }

  brought_on
}
