// Keeps the best scores in the browser. Each has a key of its own, so that one tab can't overwrite
// what another has saved for a different puzzle, and damage to one spares the rest.
import storage
import ./puzzle { Puzzle }
import ./show

const prefix = "best/"

pub var has_failed = false

live other_tabs = storage.watch(prefix, on.outside_change: catch_up())

task read_on_opening { catch_up() }

task save_each_score {
  restart on show.score

  if show.score is some(score) { reconcile(score.puzzle) }
}

// A browser has no lock on its storage, so another tab may have just saved a worse score over this
// one's. That's put right here too.
fn catch_up() {
  for puzzle in Puzzle.all {
    if saved_best(puzzle) is not none { reconcile(puzzle) }
  }
}

// Leaves both the page and the storage with the better of their two scores.
pub fn reconcile(puzzle: Puzzle) {
  saved = saved_best(puzzle)
  if saved is some(moves) { show.recall_best(puzzle, moves) }
  best = show.bests.get(puzzle) else return
  if saved != best and not Storage.set(:local, prefix + puzzle.name, "{best}") {
    @has_failed = true
  }
}

// A score below par must be damage too, since par.stet proves that there's no such solution.
fn saved_best(puzzle: Puzzle) -> Int? {
  moves = try Storage.get(:local, prefix + puzzle.name)?.to_int()
  if moves >= puzzle.par { moves } else { none }
}
