// The proof that every wave runs out once nothing is pinched. Until the ladder is at rest, some
// block can fall, and each fall uses up some of a supply of work that can't go below zero.
import ./block { Block, Turn, half_turn }
import ./ladder { Ladder, Move }

// A block has to finish its turn. A wave that's waiting for it also has to topple and turn every
// block from there down.
spec fn work_at(blocks: [Block], at: Int) -> Int {
  has_wave = at > 0 and blocks[at - 1].goal != blocks[at].goal
  blocks[at].turn_left() + (if has_wave { (blocks.size - at) * (half_turn + 1) } else { 0 })
}

// The work that's left for the first `count` blocks.
spec fn work(blocks: [Block], count: Int) -> Int {
  claim result >= 0

  if 0 < count <= blocks.size { work(blocks, count - 1) + work_at(blocks, count - 1) } else { 0 }
}

pub spec fn work_left(ladder: Ladder) -> Int { work(ladder.blocks, ladder.blocks.size) }

// The lowest wave has nothing in its way, so it can always go on.
pub proof fn never_jams(ladder: Ladder) {
  require not ladder.is_at_rest() and ladder.blocks.all(block => not block.is_pinched)
  claim any at in 0..ladder.blocks.size {
    ladder.allows(:swing(at, 1)) or (at > 0 and ladder.allows(:topple(at)))
  }
}

pub proof fn each_fall_uses_up_work(ladder: Ladder, at: Int, amount: Turn, move: Move) {
  require (move == :topple(at) and at > 0) or (move == :swing(at, amount) and amount > 0)
  require ladder.allows(move)
  claim work_left(after_move(ladder, move)) < work_left(ladder)

  differs_at_two(ladder.blocks, after_move(ladder, move).blocks, at, ladder.blocks.size)
}

pub fn after_move(take ladder: Ladder, move: Move) -> Ladder {
  _ = ladder.apply(move)
  ladder
}

// A tip has every block to topple and turn, and no more.
pub spec fn work_of_a_tip(ladder: Ladder) -> Int { ladder.blocks.size * (half_turn + 1) }

pub proof fn a_tip_adds_one_wave(ladder: Ladder) {
  require ladder.allows(:topple(0))
  claim work_left(after_move(ladder, :topple(0))) < work_left(ladder) + work_of_a_tip(ladder)

  differs_at_two(ladder.blocks, after_move(ladder, :topple(0)).blocks, 0, ladder.blocks.size)
}

// A change to one block changes the work only there and at the next block.
proof fn differs_at_two(was: [Block], now: [Block], at: Int, count: Int) {
  require was.size == now.size and 0 <= at < was.size and 0 <= count <= was.size
  require every other in 0..was.size { other == at or was[other] == now[other] }

  spec here = if at < count { work_at(now, at) - work_at(was, at) } else { 0 }
  spec below = if at + 1 < count { work_at(now, at + 1) - work_at(was, at + 1) } else { 0 }
  claim work(now, count) == work(was, count) + here + below

  if count > 0 { differs_at_two(was, now, at, count - 1) }
}
