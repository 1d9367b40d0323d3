import test_tabs { css, wait }
import ./audience {
  block_count, block_number, center_of, change_scene, grab_top, headline, is_curtain_closed,
  open_puzzle, paintings, pegs, placement, press_each, take_a_seat, wardrobe_note, whereabouts,
}

with test_tabs

test "the free-play ladder waits with its peg, wave, choice and ticket" {
  tab = take_a_seat()
  press_each(tab, ["Add a block", "Add a block", "Tuck the mint ticket", "Block 1, right ribbon"])
  press_each(tab, ["Pinch block 5", "Tip the top", "Mermaid"])
  open_puzzle(tab, "Half and Half")
  expect block_count(tab) == 6 and tab.count(css(".peg, .tucked, .waiting")) == 0
  press_each(tab, ["Pinch block 4", "Tip the top"])
  change_scene(tab, "Free play")
  expect block_count(tab) == 8 and pegs(tab) == "5"
  expect headline(tab) == "Holding 1 wave"
  expect wardrobe_note(tab) == "The Mermaid goes on once the ladder is at rest."
  expect whereabouts(tab)[2] == "Back of block 2, right ribbon"
  tab.click("Pinch block 5")
  wait(3s)
  expect headline(tab) == "Presenting the Sorceress"
  expect tab.count(css(".spotlight .first [href='/art/mermaid.svg']")) == 5
}

test "a wave and the tips behind it are set aside in midair, and carry on" {
  set_time_limit(120s)
  tab = take_a_seat()
  tab.type("Turn", "40")
  tab.click("Three waves")
  wait(900ms)
  in_midair = placement(tab, 3)
  expect paintings(tab)[2] == "falling"
  open_puzzle(tab, "The Concertina")
  expect tab.value("Turn") == "-30"
  press_each(tab, ["Tip the top"])
  tab.click("Free play")
  wait(640ms)
  expect is_curtain_closed(tab) and placement(tab, 3) == in_midair and tab.value("Turn") == "40"
  wait(1s)
  expect headline(tab) == "3 waves at once!"
  wait(3s)
  expect headline(tab) == "Presenting the Sorceress"
}

test "the two halves of the curtain have met before one ladder replaces another" {
  set_time_limit(120s)
  tab = take_a_seat()
  tab.click("Add a block")
  tab.click("Puzzles")
  tab.click("Half and Half")
  while block_count(tab) == 7 { wait(20ms) }
  (left, right) = (tab.bounding_box(css(".curtain.left")), tab.bounding_box(css(".curtain.right")))
  expect left.overlaps(right)
  wait(1s)
  expect not tab.bounding_box(css(".curtain.left")).overlaps(tab.bounding_box(css(".spotlight")))
}

test "nothing that's done as the curtain closes reaches either ladder" {
  tab = take_a_seat()
  tab.click("Puzzles")
  tab.click("Half and Half")
  for button in ["Add a block", "Tip the top", "Pinch block 3", "Tuck the gold ticket"] {
    tab.click(button)
  }

  for _ in 0..2 {
    wait(4s)
    expect block_count(tab) == 6 and headline(tab) == "Presenting the Ringmaster"
    expect tab.count(css(".peg, .vacancy")) == 0 and not is_curtain_closed(tab)
    if tab.is_visible("Free play") { tab.click("Free play") }
  }
}

test "the curtain ends a drag, and puts away a ticket in hand" {
  set_time_limit(120s)
  tab = take_a_seat(has_touch_screen: true)
  tab.click("Tuck the gold ticket")
  between_lit_ribbons = center_of(tab, block_number(1))
  grip = grab_top(tab, pointer: :finger(1), spot: between_lit_ribbons)
  grip.turn(60.0)
  wait(500ms)
  expect paintings(tab)[0] == "falling"
  tab.press_in("Puzzles", "enter")
  tab.press_in("Half and Half", "enter")
  expect whereabouts(tab)[0] == "In your pocket"
  wait(1s)
  grip.turn(180.0)
  wait(500ms)
  expect paintings(tab)[0] == "ringmaster"

  // The finger is still down, and no longer holds the free-play ladder's top block either.
  tab.press_in("Free play", "enter")
  wait(2s)
  expect paintings(tab)[0] == "ringmaster" and headline(tab) == "Presenting the Ringmaster"
}

test "the later of two changes is the one that goes on" {
  tab = take_a_seat()
  tab.click("Add a block")
  open_puzzle(tab, "Half and Half")
  tab.click("Start again")
  wait(each(100ms, 600ms))
  change_scene(tab, "Free play")
  expect block_count(tab) == 7 and not is_curtain_closed(tab) and not tab.is_visible("Start again")
}
