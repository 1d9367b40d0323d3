import test_tabs { css }
import ./audience {
  change_scene, concertina_in_nine, headline, hint, open_puzzle, poster_title, press_each, stars,
  take_a_seat, tally, unmet,
}

with test_tabs

test "par earns three stars and an ovation, and the next puzzle is offered" {
  tab = take_a_seat()
  open_puzzle(tab, "Half and Half")
  press_each(tab, ["Pinch block 4"])
  expect not tab.is_visible("Next puzzle") and tab.count(css(".ovation")) == 0
  press_each(tab, ["Tip the top"])
  expect headline(tab) == "Solved in 2" and stars(tab) == 3 and tab.count(css(".ovation")) == 1
  expect hint(tab) == "That's par! Next on the bill: Role Reversal."
  change_scene(tab, "Next puzzle")
  expect poster_title(tab) == "Role Reversal" and tally(tab) == "Moves 0 Par 3"
  expect stars(tab) == 0 and tab.count(css(".ovation")) == 0 and tab.is_focused("Tip the top")
}

test "a wave that passes through the pose doesn't solve it, and two over earns two stars" {
  tab = take_a_seat()
  open_puzzle(tab, "Half and Half")
  press_each(tab, ["Tip the top"])
  expect tally(tab) == "Moves 1 Par 2" and stars(tab) == 0
  press_each(tab, ["Tip the top", "Pinch block 4", "Tip the top"])
  expect headline(tab) == "Solved in 4" and stars(tab) == 2
  expect hint(tab) == "That's 2 over par. Next on the bill: Role Reversal."
}

test "three over earns one star, and the score is fixed while play goes on" {
  tab = take_a_seat()
  open_puzzle(tab, "Half and Half")
  press_each(tab, [
    "Pinch block 5", "Pinch block 5", "Pinch block 6", "Pinch block 4", "Tip the top",
  ])
  press_each(tab, ["Add a block"])
  expect unmet(tab) == ["6 blocks"] and tally(tab) == "Moves 5 Par 2"
  expect headline(tab) == "Solved in 5" and stars(tab) == 1
}

test "a pose is solved only if its ticket is under the poster's ribbon" {
  (ribbon, outcome) = each(
    ("Block 4, middle ribbon", "Solved in 3"),
    ("Block 3, left ribbon", "Presenting the Harlequin"),
  )
  tab = take_a_seat()
  open_puzzle(tab, "Now You See It")
  press_each(tab, ["Harlequin", "Tuck the gold ticket", ribbon, "Tip the top"])
  expect headline(tab) == outcome
}

test "a pose with two folds and a ticket shut in one can be solved in par" {
  tab = take_a_seat()
  open_puzzle(tab, "The Concertina")
  press_each(tab, concertina_in_nine)
  expect headline(tab) == "Solved in 9" and stars(tab) == 3 and unmet(tab).is_empty()
}

test "the first puzzle is offered after the last" {
  set_time_limit(120s)
  tab = take_a_seat()
  open_puzzle(tab, "The Grand Finale")
  press_each(tab, [
    "Add a block", "Add a block", "Tuck the gold ticket", "Block 1, left ribbon",
    "Tuck the mint ticket", "Block 7, right ribbon", "Mermaid", "Tip the top", "Harlequin",
    "Tuck the rose ticket", "Block 6, middle ribbon", "Pinch block 7", "Tip the top", "Tip the top",
    "Pinch block 3", "Tip the top",
  ])
  expect headline(tab) == "Solved in 13" and stars(tab) == 3
  expect hint(tab) == "That's par! Next on the bill: Half and Half."
  change_scene(tab, "Next puzzle")
  expect poster_title(tab) == "Half and Half" and tally(tab) == "Moves 0 Par 2"
}
