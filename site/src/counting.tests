// What counts as a move: on a bare ladder, in an attempt, and on the page.
import test_tabs { wait }
import ./attempt { Attempt }
import ./audience {
  change_scene, drag_top, expect_bill, headline, length, open_puzzle, paintings, press_each,
  take_a_seat, tally, wardrobe_note, whereabouts,
}
import ./block { half_turn }
import ./gesture { Gesture }
import ./ladder { Ladder, Move }
import ./outfit { Outfit }
import ./player { play_out, tumble }
import ./ribbon { Ribbon }

test "each peg, block, tuck, pull and choice counts one, and a refused move counts nothing" {
  var ladder = Ladder(5)
  moves: List<Move> = [
    :pinch(2),
    :release(2),
    :add_block,
    :remove_block,
    :tuck(:gold, Ribbon { hinge: 2, strand: :middle }),
    :pull(:gold),
    :choose(:mermaid),
  ]

  for done, move in moves { expect ladder.apply(move) and ladder.move_count == done + 1 }

  refused: Move = each(:pinch(0), :release(2), :remove_block, :pull(:gold), :choose(:ringmaster))
  expect not ladder.apply(refused) and ladder.move_count == 7
}

test "a tip counts as the top block lands, unless it lands where it started" {
  var ladder = Ladder(5)
  for tips in 0..2 {
    expect ladder.apply(:topple(0)) and ladder.apply(:swing(0, 1799))
    expect ladder.apply(:turn_top_back) and ladder.apply(:swing(0, half_turn))
    expect ladder.apply(:topple(0)) and ladder.apply(:swing(0, 1799))
    expect ladder.move_count == tips
    expect ladder.apply(:swing(0, 1)) and ladder.move_count == tips + 1
    for at in 1..5 { tumble(edit ladder, at) }
  }

  expect ladder.move_count == 2
}

test "a peg that goes with its block isn't counted as taken off" {
  var ladder = Ladder(6)
  expect ladder.apply(:pinch(5)) and ladder.apply(:remove_block) and ladder.move_count == 2
}

test "a waiting choice counts at once, and stops counting only if it's dropped" {
  (choice, count) = each((Outfit.mermaid, 3), (Outfit.ringmaster, 2))
  var ladder = Ladder(5)
  tumble(edit ladder, 0)
  expect ladder.apply(:choose(choice)) and ladder.move_count == 2
  for at in [1, 0, 2, 1, 3, 2, 4, 3, 4] { tumble(edit ladder, at) }
  expect ladder.is_at_rest() and ladder.move_count == count
}

test "a drag counts each time that it lands the top block on its other face" {
  var attempt = Attempt(:concertina, is_helped: false)
  play_out(edit attempt, [:hold_top(600), :hold_top(0), :hold_top(1799), :hold_top(600), :let_go])
  expect attempt.count() == 0
  play_out(edit attempt, [:hold_top(half_turn), :hold_top(600), :hold_top(half_turn), :hold_top(0)])
  expect attempt.count() == 2
}

test "Find counts its pegs, and a tip only if it needs one" {
  tips = each(1, 2)  // After two, the ticket's side is already on its way to the front.
  var attempt = Attempt(:concertina, is_helped: false)
  play_out(edit attempt, [:make(:tuck(:gold, Ribbon { hinge: 0, strand: :left }))])
  play_out(edit attempt, [:make(:pinch(2)), :make(:pinch(4))] + List.filled(tips, Gesture.tip))
  play_out(edit attempt, [:find(:gold), :find(:gold)])
  expect attempt.count() == 7
}

test "looking and fiddling cost nothing, nor does a tip that has no room" with test_tabs {
  set_time_limit(120s)
  tab = take_a_seat()
  open_puzzle(tab, "The Concertina")
  grip = drag_top(tab, 60.0)
  expect paintings(tab)[0] == "falling"
  grip.let_go()
  wait(1s)
  press_each(tab, [
    "Slow motion",
    "Slow motion",
    "Tuck the gold ticket",
    "Put away the gold ticket",
  ])
  tab.type("Turn", "60")
  expect tally(tab) == "Moves 0 Par 9"
  press_each(tab, ["Pinch block 3", "Three waves"])
  wait(3s)
  expect tally(tab) == "Moves 3 Par 9"
}

test "Start again resets the count, and Find counts its pegs and its tip" with test_tabs {
  tab = take_a_seat()
  open_puzzle(tab, "The Concertina")
  press_each(tab, ["Add a block", "Pinch block 3", "Tip the top"])
  change_scene(tab, "Start again")
  expect tally(tab) == "Moves 0 Par 9" and length(tab) == "6 blocks"
  press_each(tab, ["Tuck the gold ticket", "Block 1, left ribbon", "Tip the top"])
  press_each(tab, ["Pinch block 3", "Pinch block 5"])
  expect tally(tab) == "Moves 4 Par 9"
  tab.click("Find the gold ticket")
  wait(3s)
  expect whereabouts(tab)[0] == "Front of block 1, left ribbon" and tally(tab) == "Moves 7 Par 9"
}

test "in a puzzle, choosing the outfit that's on the back costs nothing" with test_tabs {
  tab = take_a_seat()
  open_puzzle(tab, "Half and Half")
  press_each(tab, ["Sorceress"])
  expect tally(tab) == "Moves 0 Par 2"
  expect_bill(tab, :ringmaster, :sorceress)
}

test "in a puzzle, a choice counts only if another outfit was next" with test_tabs {
  set_time_limit(120s)
  tab = take_a_seat()
  open_puzzle(tab, "The Concertina")
  press_each(tab, ["Harlequin", "Harlequin"])
  expect tally(tab) == "Moves 1 Par 9"

  change_scene(tab, "Start again")
  press_each(tab, ["Pinch block 3", "Tip the top", "Ringmaster"])
  expect tally(tab) == "Moves 2 Par 9" and wardrobe_note(tab) == ""
  press_each(tab, ["Tip the top", "Pinch block 3"])
  wait(3s)
  expect headline(tab) == "Presenting the Ringmaster" and tally(tab) == "Moves 4 Par 9"

  change_scene(tab, "Start again")
  press_each(tab, ["Pinch block 3", "Tip the top", "Harlequin", "Harlequin"])
  expect tally(tab) == "Moves 3 Par 9"
  press_each(tab, ["Ringmaster", "Pinch block 3"])
  wait(3s)
  expect_bill(tab, :sorceress, :ringmaster)
  expect tally(tab) == "Moves 5 Par 9"
}

test "a replaced choice stays counted, and a dropped one stops counting at rest" with test_tabs {
  tab = take_a_seat()
  open_puzzle(tab, "The Concertina")
  press_each(tab, ["Pinch block 4", "Tip the top", "Mermaid", "Ringmaster", "Tip the top"])
  expect tally(tab) == "Moves 5 Par 9"
  press_each(tab, ["Pinch block 4"])
  expect headline(tab) == "2 waves at once!" and tally(tab) == "Moves 6 Par 9"
  wait(3s)
  expect tally(tab) == "Moves 5 Par 9"
  expect_bill(tab, :ringmaster, :sorceress)
}
