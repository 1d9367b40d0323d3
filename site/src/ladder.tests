import ./block { half_turn }

fn tumble(edit ladder: Ladder, at: Int) {
  expect ladder.apply(:topple(at))
  expect ladder.apply(:swing(at, half_turn))
}

fn turns(ladder: Ladder) -> List<Int> { ladder.blocks.map(block => Int(block.turn)) }

test "a wave turns each block over, and moves each hinge to its other edge" {
  var ladder = Ladder(5)
  expect ladder.is_at_rest() and ladder.hinge(3).edge() == :foot
  for at in 0..4 {
    tumble(edit ladder, at)
    expect ladder.hinge(at).is_folded() and not ladder.is_at_rest()
  }

  tumble(edit ladder, 4)
  expect ladder.is_at_rest() and ladder.hinge(each(0..4)).edge() == :head
  expect turns(ladder) == [1800, 1800, 1800, 1800, 1800]
}

test "a block can't fall until the one above is quite flat against it" {
  var ladder = Ladder(5)
  expect not ladder.allows(:topple(1))
  expect ladder.apply(:topple(0)) and ladder.apply(:swing(0, 1799))
  expect not ladder.allows(:topple(1))
  expect ladder.apply(:swing(0, 500)) and ladder.allows(:topple(1))
}

test "waves queue up behind a pinched block" {
  var ladder = Ladder(5)
  expect ladder.apply(:pinch(2))
  for at in [0, 1, 0] { tumble(edit ladder, at) }
  expect turns(ladder) == [0, 1800, 0, 0, 0]
  expect not ladder.allows(:topple(each(0..5)))
  expect ladder.apply(:release(2))
  for at in [2, 3, 1, 4, 2, 3, 4] { tumble(edit ladder, at) }
  expect ladder.is_at_rest()
}

test "the top block can be turned back until it has landed" {
  var ladder = Ladder(5)
  expect ladder.apply(:topple(0)) and ladder.apply(:swing(0, 700))
  expect ladder.apply(:turn_top_back) and ladder.apply(:swing(0, 900))
  expect ladder == Ladder(5)
  tumble(edit ladder, 0)
  expect not ladder.allows(:turn_top_back)
}

test "a block that's added under a falling one is turned by the same wave" {
  var ladder = Ladder(5)
  for at in 0..4 { tumble(edit ladder, at) }
  expect ladder.apply(:topple(4)) and ladder.apply(:add_block)
  expect ladder.apply(:swing(4, half_turn))
  tumble(edit ladder, 5)
  expect ladder.apply(:add_block) and ladder.is_at_rest()
  expect ladder.blocks.map(block => block.number) == [1, 2, 3, 4, 5, 6, 7]
}

test "a block that's taken away takes its peg and its wave with it, and comes back without them" {
  var ladder = Ladder(6)
  for at in 0..5 { tumble(edit ladder, at) }
  expect ladder.apply(:topple(5)) and ladder.apply(:swing(5, 700)) and ladder.apply(:pinch(5))
  expect ladder.apply(:remove_block) and ladder.is_at_rest()
  expect ladder.apply(:add_block) and not ladder.is_pinched(5)
  expect turns(ladder) == [1800, 1800, 1800, 1800, 1800, 1800] and ladder.is_at_rest()
}

expect not Ladder(5).allows(:remove_block) and Ladder(6).allows(:remove_block)
expect not Ladder(12).allows(:add_block) and Ladder(11).allows(:add_block)
expect not Ladder(5).allows(:pinch(each(-1, 0, 5)))

const middle_of_third = Ribbon { hinge: 2, strand: :middle }

test "a ticket vanishes to the back of the next block, and the next wave brings it back" {
  var ladder = Ladder(5)
  expect ladder.apply(:tuck(:gold, middle_of_third))
  expect ladder.block_under(middle_of_third) == 3
  for at in 0..5 { tumble(edit ladder, at) }
  expect ladder.block_under(middle_of_third) == 2 and not ladder.allows(:pull(:gold))
  for at in 0..5 { tumble(edit ladder, at) }
  expect ladder.apply(:pull(:gold)) and ladder.tucked.is_empty()
}

test "the front shows two ribbons and one by turns, in either outfit" {
  var ladder = Ladder(5)
  expect ribbons_in_view(ladder) == [2, 1, 2, 1, 0]
  for at in 0..5 { tumble(edit ladder, at) }
  expect ribbons_in_view(ladder) == [0, 1, 2, 1, 2]
}

fn ribbons_in_view(ladder: Ladder) -> List<Int> {
  var counts = List.filled(ladder.blocks.size, 0)
  for at in 0..ladder.hinge_count() {
    for strand in Strand.all {
      found = Ribbon { hinge: at, strand }
      if ladder.is_in_view(found) { counts[ladder.block_under(found)] += 1 }
    }
  }

  counts
}

test "a ticket can't be reached inside a fold" {
  var ladder = Ladder(5)
  expect ladder.apply(:tuck(:gold, middle_of_third))
  for at in 0..3 { tumble(edit ladder, at) }
  expect not ladder.allows(:pull(:gold))
}

test "a ticket needs an empty ribbon that's in view" {
  var ladder = Ladder(5)
  expect not ladder.allows(:tuck(:gold, Ribbon { hinge: each(-2, 1, 4), strand: :left }))
  expect ladder.apply(:tuck(:gold, middle_of_third))
  expect not ladder.allows(:tuck(:rose, middle_of_third))
  expect not ladder.allows(:tuck(:gold, Ribbon { hinge: 0, strand: :left }))
}

test "the last block stays on while one of its ribbons has a ticket" {
  var ladder = Ladder(6)
  expect ladder.apply(:tuck(:gold, middle_of_third))
  expect ladder.apply(:tuck(:mint, Ribbon { hinge: 4, strand: :left }))
  expect not ladder.allows(:remove_block)
  expect ladder.apply(:pull(:mint)) and ladder.allows(:remove_block)
}

test "each peg, block, tuck, pull and choice counts one, and a refused move counts nothing" {
  var ladder = Ladder(5)
  moves: List<Move> = [
    :pinch(2),
    :release(2),
    :add_block,
    :remove_block,
    :tuck(:gold, middle_of_third),
    :pull(:gold),
    :choose(:mermaid),
  ]

  for done, move in moves { expect ladder.apply(move) and ladder.move_count == done + 1 }

  refused: Move = each(:pinch(0), :release(2), :remove_block, :pull(:gold), :choose(:ringmaster))
  expect not ladder.apply(refused) and ladder.move_count == 7
}

test "a tip counts as the top block lands, unless it lands where it started" {
  var ladder = Ladder(5)
  for tips in 0..2 {
    expect ladder.apply(:topple(0)) and ladder.apply(:swing(0, 1799))
    expect ladder.apply(:turn_top_back) and ladder.apply(:swing(0, half_turn))
    expect ladder.apply(:topple(0)) and ladder.apply(:swing(0, 1799))
    expect ladder.move_count == tips
    expect ladder.apply(:swing(0, 1)) and ladder.move_count == tips + 1
    for at in 1..5 { tumble(edit ladder, at) }
  }

  expect ladder.move_count == 2
}

test "a peg that goes with its block isn't counted as taken off" {
  var ladder = Ladder(6)
  expect ladder.apply(:pinch(5)) and ladder.apply(:remove_block) and ladder.move_count == 2
}

test "a waiting choice counts at once, and stops counting only if it's dropped" {
  (choice, count) = each((Outfit.mermaid, 3), (Outfit.ringmaster, 2))
  var ladder = Ladder(5)
  tumble(edit ladder, 0)
  expect ladder.apply(:choose(choice)) and ladder.move_count == 2
  for at in [1, 0, 2, 1, 3, 2, 4, 3, 4] { tumble(edit ladder, at) }
  expect ladder.is_at_rest() and ladder.move_count == count
}

fn send_a_wave(edit ladder: Ladder) {
  for at in 0..ladder.blocks.size { tumble(edit ladder, at) }
}

// Lets the waves on a ladder of five run out.
fn settle(edit ladder: Ladder) {
  while not ladder.is_at_rest() {
    for at in 0..5 {
      if at > 0 { _ = ladder.apply(:topple(at)) }
      _ = ladder.apply(:swing(at, half_turn))
    }
  }
}

// What's painted on the front, and then on the back.
fn sides(ladder: Ladder) -> Text {
  [ladder.top_face, ladder.top_face.other()]
    .map(face => ladder.paintwork.outfit(face).name)
    .join(" ")
}

fn parading() -> Ladder {
  var ladder = Ladder(5)
  expect ladder.apply(:switch_parade)
  ladder
}

test "the parade's next is marked as a tip sets off, and painted only when its wave has run out" {
  var ladder = parading()
  expect ladder.apply(:topple(0)) and ladder.next_outfit() == :harlequin
  expect ladder.apply(:swing(0, half_turn)) and ladder.next_outfit() == :harlequin
  for at in 1..4 { tumble(edit ladder, at) }
  expect ladder.apply(:topple(4)) and ladder.apply(:swing(4, 1799))
  expect sides(ladder) == "sorceress ringmaster"
  expect ladder.apply(:swing(4, 1)) and sides(ladder) == "sorceress harlequin"
  expect ladder.outfit_to_paint() is none and ladder.move_count == 1
}

test "a top block that falls back leaves the parade, and a choice, just as they were" {
  var ladder = parading()
  expect ladder.apply(:choose(each(:sorceress, :harlequin, :mermaid)))
  earlier = copy ladder
  expect ladder.apply(:topple(0)) and ladder.apply(:swing(0, 1799))
  expect ladder.apply(:turn_top_back) and ladder.next_outfit() == earlier.next_outfit()
  expect ladder.apply(:swing(0, half_turn)) and ladder == earlier
}

test "switching on replaces a choice, whether it's painted or waiting" {
  var ladder = Ladder(5)
  tumble(edit ladder, 0)
  expect ladder.apply(:choose(:mermaid))
  if each(false, true) { settle(edit ladder) }
  expect ladder.apply(:switch_parade) and ladder.next_outfit() == :harlequin
  settle(edit ladder)
  expect sides(ladder) == "sorceress harlequin"
}

test "switching on replaces a choice even if the top block then falls back" {
  var ladder = Ladder(5)
  expect ladder.apply(:choose(:mermaid)) and ladder.apply(:topple(0)) and ladder.apply(:swing(0, 9))
  expect ladder.apply(:switch_parade) and ladder.apply(:turn_top_back)
  settle(edit ladder)
  expect sides(ladder) == "ringmaster sorceress"
}

test "a choice in mid-wave takes the parade's place, and the parade goes on from it" {
  var ladder = parading()
  expect ladder.apply(:topple(0)) and ladder.apply(:swing(0, each(900, half_turn)))
  expect ladder.apply(:choose(:ringmaster)) and ladder.next_outfit() == :ringmaster
  settle(edit ladder)
  expect sides(ladder) == "sorceress ringmaster"
  expect ladder.apply(:choose(:mermaid))
  send_a_wave(edit ladder)
  expect sides(ladder) == "mermaid ringmaster"
}

test "the parade goes on from the outfit on stage after two waves at once, or a dropped choice" {
  var ladder = parading()
  expect ladder.apply(:choose(:mermaid))
  tumble(edit ladder, 0)
  if each(false, true) { expect ladder.apply(:choose(:ringmaster)) }
  for at in [1, 0] { tumble(edit ladder, at) }
  settle(edit ladder)
  expect sides(ladder) == "ringmaster sorceress"
}

test "switching off in mid-wave forgets the parade's next, but not a choice" {
  (is_chosen, painted) = each((false, "sorceress ringmaster"), (true, "sorceress mermaid"))
  var ladder = parading()
  tumble(edit ladder, 0)
  if is_chosen { expect ladder.apply(:choose(:mermaid)) }
  expect ladder.apply(:switch_parade)
  marked = ladder.next_outfit()
  settle(edit ladder)
  expect sides(ladder) == painted and ladder.next_outfit() == marked
}
