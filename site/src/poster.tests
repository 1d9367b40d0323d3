import ./ladder { Move }
import ./ribbon { Ribbon }
import ./toy { Toy }

fn after(moves: List<Move>) -> Ladder {
  var toy = Toy(6)
  for move in moves {
    expect toy.apply(move)
    _ = toy.advance(3000.0)
  }

  toy.ladder
}

const split = Poster {
  outfits: [:sorceress, :sorceress, :ringmaster, :ringmaster, :ringmaster, :ringmaster],
}

fn marks(ladder: Ladder) -> List<Bool> { List.filled_by(6, at => split.matches_block(ladder, at)) }

test "neighbors in one outfit make a run" {
  expect split.runs()
    == [Run { from: 0, to: 2, outfit: :sorceress }, Run { from: 2, to: 6, outfit: :ringmaster }]
}

test "each block is matched by itself, and a run only as a whole" {
  ladder = after([:pinch(4), :topple(0)])
  expect marks(ladder) == [true, true, false, false, true, true] and not split.matches(ladder)
  expect split.runs().map(run => split.matches_run(ladder, run)) == [true, false]
}

test "spare pegs, a waiting choice and the back outfit don't matter" {
  expect split.matches(after([:pinch(2), :topple(0), :pinch(5), :choose(:mermaid)]))
  expect Poster { outfits: List.filled(6, Outfit.ringmaster) }.matches(after([:choose(:mermaid)]))
}

test "a block too many or too few doesn't match" {
  longer = after([:pinch(2), :topple(0), :add_block])
  expect marks(longer).all(mark => mark) and not split.matches(longer)
  shorter = after([:pinch(2), :topple(0), :remove_block])
  expect marks(shorter) == [true, true, true, true, true, false] and not split.matches(shorter)
}

test "a block that's the least bit over shows no outfit" {
  var ladder = after([:pinch(2), :topple(0), :pinch(3)])
  expect ladder.apply(:release(2)) and ladder.apply(:topple(2)) and ladder.apply(:swing(2, 1))
  expect marks(ladder) == [true, true, false, true, true, true]
}

test "a ticket that the poster doesn't name belongs in the pocket" {
  ticket = each(Ticket.gold, Ticket.rose, Ticket.mint)
  ladder = after([:tuck(ticket, Ribbon { hinge: 4, strand: :left }), :pinch(2), :topple(0)])
  expect Ticket.all.filter(one => not split.matches_ticket(ladder, one)) == [ticket]
  expect not split.matches(ladder)
}

test "a ticket is shut in a fold under any of its ribbons" {
  ribbon = Ribbon { hinge: 1, strand: each(:left, :middle, :right) }
  ladder = after([:topple(0), :tuck(:rose, ribbon), :topple(0), :pinch(2), :topple(0)])
  expect Poster { ..split, rose: :shut(2) }.matches(ladder)
  expect not Poster { ..split, gold: :shut(2) }.matches(ladder)
}
