import ./block { half_turn }
import ./player { tumble }

fn turns(ladder: Ladder) -> List<Int> { ladder.blocks.map(block => Int(block.turn)) }

test "a wave turns each block over, and moves each hinge to its other edge" {
  var ladder = Ladder(5)
  expect ladder.is_at_rest() and ladder.hinge(3).edge() == :foot
  for at in 0..4 {
    tumble(edit ladder, at)
    expect ladder.hinge(at).is_folded() and not ladder.is_at_rest()
  }

  tumble(edit ladder, 4)
  expect ladder.is_at_rest() and ladder.hinge(each(0..4)).edge() == :head
  expect turns(ladder) == [1800, 1800, 1800, 1800, 1800]
}

test "a block can't fall until the one above is quite flat against it" {
  var ladder = Ladder(5)
  expect not ladder.allows(:topple(1))
  expect ladder.apply(:topple(0)) and ladder.apply(:swing(0, 1799))
  expect not ladder.allows(:topple(1))
  expect ladder.apply(:swing(0, 500)) and ladder.allows(:topple(1))
}

test "waves queue up behind a pinched block" {
  var ladder = Ladder(5)
  expect ladder.apply(:pinch(2))
  for at in [0, 1, 0] { tumble(edit ladder, at) }
  expect turns(ladder) == [0, 1800, 0, 0, 0]
  expect not ladder.allows(:topple(each(0..5)))
  expect ladder.apply(:release(2))
  for at in [2, 3, 1, 4, 2, 3, 4] { tumble(edit ladder, at) }
  expect ladder.is_at_rest()
}

test "the top block can be turned back until it has landed" {
  var ladder = Ladder(5)
  expect ladder.apply(:topple(0)) and ladder.apply(:swing(0, 700))
  expect ladder.apply(:turn_top_back) and ladder.apply(:swing(0, 900))
  expect ladder == Ladder(5)
  tumble(edit ladder, 0)
  expect not ladder.allows(:turn_top_back)
}

test "a block that's added under a falling one is turned by the same wave" {
  var ladder = Ladder(5)
  for at in 0..4 { tumble(edit ladder, at) }
  expect ladder.apply(:topple(4)) and ladder.apply(:add_block)
  expect ladder.apply(:swing(4, half_turn))
  tumble(edit ladder, 5)
  expect ladder.apply(:add_block) and ladder.is_at_rest()
  expect ladder.blocks.map(block => block.number) == [1, 2, 3, 4, 5, 6, 7]
}

test "a block that's taken away takes its peg and its wave with it, and comes back without them" {
  var ladder = Ladder(6)
  for at in 0..5 { tumble(edit ladder, at) }
  expect ladder.apply(:topple(5)) and ladder.apply(:swing(5, 700)) and ladder.apply(:pinch(5))
  expect ladder.apply(:remove_block) and ladder.is_at_rest()
  expect ladder.apply(:add_block) and not ladder.is_pinched(5)
  expect turns(ladder) == [1800, 1800, 1800, 1800, 1800, 1800] and ladder.is_at_rest()
}

expect not Ladder(5).allows(:remove_block) and Ladder(6).allows(:remove_block)
expect not Ladder(12).allows(:add_block) and Ladder(11).allows(:add_block)
expect not Ladder(5).allows(:pinch(each(-1, 0, 5)))

const middle_of_third = Ribbon { hinge: 2, strand: :middle }

test "a ticket vanishes to the back of the next block, and the next wave brings it back" {
  var ladder = Ladder(5)
  expect ladder.apply(:tuck(:gold, middle_of_third))
  expect ladder.block_under(middle_of_third) == 3
  for at in 0..5 { tumble(edit ladder, at) }
  expect ladder.block_under(middle_of_third) == 2 and not ladder.allows(:pull(:gold))
  for at in 0..5 { tumble(edit ladder, at) }
  expect ladder.apply(:pull(:gold)) and ladder.tucked.is_empty()
}

test "the front shows two ribbons and one by turns, in either outfit" {
  var ladder = Ladder(5)
  expect ribbons_in_view(ladder) == [2, 1, 2, 1, 0]
  for at in 0..5 { tumble(edit ladder, at) }
  expect ribbons_in_view(ladder) == [0, 1, 2, 1, 2]
}

fn ribbons_in_view(ladder: Ladder) -> List<Int> {
  var counts = List.filled(ladder.blocks.size, 0)
  for at in 0..ladder.hinge_count() {
    for strand in Strand.all {
      found = Ribbon { hinge: at, strand }
      if ladder.is_in_view(found) { counts[ladder.block_under(found)] += 1 }
    }
  }

  counts
}

test "a ticket can't be reached inside a fold" {
  var ladder = Ladder(5)
  expect ladder.apply(:tuck(:gold, middle_of_third))
  for at in 0..3 { tumble(edit ladder, at) }
  expect not ladder.allows(:pull(:gold))
}

test "a ticket needs an empty ribbon that's in view" {
  var ladder = Ladder(5)
  expect not ladder.allows(:tuck(:gold, Ribbon { hinge: each(-2, 1, 4), strand: :left }))
  expect ladder.apply(:tuck(:gold, middle_of_third))
  expect not ladder.allows(:tuck(:rose, middle_of_third))
  expect not ladder.allows(:tuck(:gold, Ribbon { hinge: 0, strand: :left }))
}

test "the last block stays on while one of its ribbons has a ticket" {
  var ladder = Ladder(6)
  expect ladder.apply(:tuck(:gold, middle_of_third))
  expect ladder.apply(:tuck(:mint, Ribbon { hinge: 4, strand: :left }))
  expect not ladder.allows(:remove_block)
  expect ladder.apply(:pull(:mint)) and ladder.allows(:remove_block)
}
