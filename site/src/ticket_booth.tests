import test_tabs { BrowserTab, css, wait }
import ./audience {
  change_scene, headline, hint, open_puzzle, press_each, stars, take_a_seat, whereabouts,
}

with test_tabs

// Whether the gold ticket is drawn at this place on the ladder, and nowhere else on it.
fn is_drawn_at(tab: BrowserTab, place: Str) -> Bool {
  tab.count(css(".spotlight {place} .gold")) == 1 and tab.count(css(".spotlight .gold")) == 1
}

fn tuck_gold(tab: BrowserTab, place: Str) {
  tab.click("Tuck the gold ticket")
  tab.click(place)
}

test "a ticket vanishes with one tip, and comes back with the next" {
  tab = take_a_seat()
  tuck_gold(tab, "Block 4, middle ribbon")
  expect whereabouts(tab) == ["Front of block 4, middle ribbon", "In your pocket", "In your pocket"]
  expect is_drawn_at(tab, ".block-4 .first .middle") and tab.is_focused("Tip the top")
  expect hint(tab) == "Keep your eye on the gold ticket, and tip the top."
  tab.click("Tip the top")
  wait(3s)
  expect whereabouts(tab)[0] == "Back of block 3, middle ribbon"
  expect is_drawn_at(tab, ".block-3 .first .middle")
  expect hint(tab) == "The gold ticket has vanished! Look in the mirror, or tip again."
  tab.click("Tip the top")
  wait(3s)
  tab.click(css(".spotlight .tucked"))
  expect whereabouts(tab)[0] == "In your pocket" and tab.count(css(".peg")) == 0
}

test "Find takes the pegs off, and brings out a ticket that's shut in a fold" {
  tab = take_a_seat()
  tuck_gold(tab, "Block 3, right ribbon")
  tab.click("Pinch block 4")
  tab.click("Tip the top")
  wait(900ms)
  expect whereabouts(tab)[0] == "In midair on block 3, right ribbon"
  wait(1s)
  expect whereabouts(tab)[0] == "Shut between blocks 3 and 4"
  tab.double_click("Find the gold ticket")
  wait(5s)
  expect is_drawn_at(tab, ".block-3 .first .right") and tab.count(css(".peg")) == 0
  tab.click("Pull out the gold ticket")
  expect whereabouts(tab)[0] == "In your pocket"
}

test "only the empty ribbons are offered, and a ticket can be put away unused" {
  tab = take_a_seat()
  tuck_gold(tab, "Block 1, left ribbon")
  tab.click("Tuck the rose ticket")
  tab.click("Tuck the mint ticket")
  expect whereabouts(tab) == ["Front of block 1, left ribbon", "In your pocket", "In your hand"]
  expect tab.count(css(".vacancy")) == 8 and tab.is_focused("Block 1, right ribbon")
  tab.click("Put away the mint ticket")
  wait(1s)
  expect tab.count(css(".vacancy")) == 0 and headline(tab) == "Presenting the Ringmaster"
}

test "a ladder that's folded right up has no ribbon to offer" {
  tab = take_a_seat()
  tab.click("Pinch block 6")
  for _ in 0..5 {
    tab.click("Tip the top")
    wait(2s)
  }

  expect headline(tab) == "Holding 5 waves"
  tab.click("Tuck the gold ticket")
  expect hint(tab) == "No empty ribbon is in view. Let the ladder hang open first."
}

test "a block can't be taken away with a ticket in its ribbons" {
  tab = take_a_seat()
  tuck_gold(tab, "Block 5, left ribbon")
  expect tab.is_disabled("Remove a block")
  expect tab.is_visible("The last block stays on while its ribbons hold a ticket.")
  tab.click("Pull out the gold ticket")
  expect tab.is_enabled("Remove a block")
}

test "picking up a ticket turns the ladder's front to the audience" {
  tab = take_a_seat()
  tab.type("Turn", "180")
  tab.click("Tuck the gold ticket")
  expect tab.value("Turn") == "-30"
}

test "each Find button fetches its own ticket, even once the clock has stopped" {
  set_time_limit(120s)
  tab = take_a_seat()
  tuck_gold(tab, "Block 1, left ribbon")
  tab.click("Tip the top")
  wait(3s)
  tab.click("Tuck the mint ticket")
  tab.click("Block 2, middle ribbon")
  wait(20s)
  tab.click("Find the gold ticket")
  wait(20s)
  expect whereabouts(tab)
    == ["Front of block 1, left ribbon", "In your pocket", "Back of block 3, middle ribbon"]
  tab.click("Find the mint ticket")
  wait(3s)
  tab.click("Pull out the mint ticket")
  expect whereabouts(tab) == ["Back of block 2, left ribbon", "In your pocket", "In your pocket"]
}

test "a peg can stop a Find, and a second Find finishes it and turns the front round" {
  set_time_limit(120s)
  tab = take_a_seat()
  tuck_gold(tab, "Block 5, left ribbon")
  tab.click("Tip the top")
  wait(3s)
  tab.click("Find the gold ticket")
  wait(300ms)
  tab.click("Pinch block 4")
  tab.click("Mermaid")
  tab.click("Three waves")
  tab.type("Turn", "180")
  wait(4s)
  expect headline(tab) == "Holding 3 waves"
  expect whereabouts(tab)[0] == "Back of block 6, left ribbon"
  tab.click("Find the gold ticket")
  wait(4s)
  expect whereabouts(tab)[0] == "Front of block 5, left ribbon" and tab.value("Turn") == "-30"
  expect headline(tab) == "Presenting the Ringmaster" and tab.count(css(".peg")) == 0
  expect tab.count(css(".spotlight .second [href='/art/mermaid.svg']")) == 5
}

test "a Find waits in a hidden tab, and ends in slow motion too" {
  set_time_limit(120s)
  tab = take_a_seat()
  tuck_gold(tab, "Block 5, left ribbon")
  tab.click("Tip the top")
  wait(3s)
  tab.click("Slow motion")
  tab.click("Find the gold ticket")
  wait(1s)
  tab.hide()
  wait(1m)
  tab.show()
  wait(1s)
  expect headline(tab) == "Quick change!"
  wait(9s)
  expect whereabouts(tab)[0] == "Front of block 5, left ribbon"
}

// Each case has the buttons to press before the ticket is picked up, the key to press after, and
// the caption. The keyboard is on a lit ribbon meanwhile, which a tip takes out of view.
test "however a ticket's turn in the hand ends, the caption and the keyboard's place come back" {
  set_time_limit(120s)
  (buttons, key, caption): (List<Text>, Text?, Text) = each(
    (["Pinch block 4"], "t", "Solved in 2"),
    (["Add a block", "Pinch block 4", "Tip the top"], "r", "Solved in 4"),
    (["Show me"], none, "That's the pose"),
    (["Pinch block 4"], "escape", "Presenting the Ringmaster"),
  )

  tab = take_a_seat()
  open_puzzle(tab, "Half and Half")
  press_each(tab, buttons)
  wait(200ms)  // Show me's curtain has to open first.
  press_each(tab, ["Tuck the rose ticket"])
  expect whereabouts(tab)[1] == "In your hand" and tab.count(css(".vacancy:focus")) == 1
  if key is some(pressed) { tab.press(pressed) }
  wait(8s)
  expect headline(tab) == caption and whereabouts(tab)[1] == "In your pocket"
  expect tab.is_focused("Tuck the rose ticket")
}

test "a ticket can be picked up again once the puzzle is solved, and the next solving puts it away" {
  tab = take_a_seat()
  open_puzzle(tab, "Half and Half")
  for _ in 0..2 {
    press_each(tab, ["Tuck the mint ticket", "Pinch block 4", "Tip the top"])
    expect headline(tab) == "Solved in 2"
    press_each(tab, ["Tuck the mint ticket", "Tip the top"])
    expect whereabouts(tab)[2] == "In your hand"
    change_scene(tab, "Start again")
  }
}

test "solving with a ticket in hand puts it away, and gives the score" {
  tab = take_a_seat()
  open_puzzle(tab, "Half and Half")
  press_each(tab, ["Sorceress", "Tuck the gold ticket", "Pinch block 4", "Tip the top"])
  expect headline(tab) == "Solved in 2" and stars(tab) == 3
  expect whereabouts(tab)[0] == "In your pocket" and tab.is_focused("Tip the top")
}
