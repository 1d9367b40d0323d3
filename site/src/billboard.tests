import test_tabs { BrowserTab, css }
import ./audience { art_in, open_puzzle, press_each, take_a_seat, tally, unmet, whereabouts }

with test_tabs

fn pictured(tab: BrowserTab, count: Int) -> Text {
  List.filled_by(count, at => art_in(tab, ".billboard .panel:nth-child({at + 1})")).join(" ")
}

test "the poster gives the pose in words and as a picture, and free play has none" {
  tab = take_a_seat()
  expect tab.count(css(".billboard")) == 0
  open_puzzle(tab, "The Concertina")
  expect tab.texts(css(".wording")) == [
    "1 and 2 Harlequin", "3 to 5 Mermaid", "6 and 7 Harlequin", "7 blocks", "gold: In your pocket",
    "rose: Shut between blocks 2 and 3", "mint: In your pocket",
  ]

  expect tab.texts(css(".met .wording")) == ["gold: In your pocket", "mint: In your pocket"]
  expect pictured(tab, 7) == "harlequin harlequin mermaid mermaid mermaid props-second props-second"
  expect tab.count(css(".billboard .pinned")) == 1 and tab.count(css(".billboard .shut .rose")) == 1
  expect tally(tab) == "Moves 0 Par 9"
}

test "each block that matches is ticked in the picture, even if its run doesn't" {
  tab = take_a_seat()
  open_puzzle(tab, "Half and Half")
  press_each(tab, ["Pinch block 2", "Tip the top"])
  expect unmet(tab) == ["1 to 3 Sorceress"]
  expect tab.count(css(".tick")) == 4 and tab.count(css(".tick-2, .tick-3")) == 0
}

test "a ticket under the wrong ribbon is all that isn't ticked" {
  tab = take_a_seat()
  open_puzzle(tab, "Now You See It")
  press_each(tab, ["Harlequin", "Tuck the gold ticket", "Block 3, left ribbon", "Tip the top"])
  expect whereabouts(tab)[0] == "Back of block 4, left ribbon" and tab.count(css(".tick")) == 6
  expect unmet(tab) == ["gold: Back of block 3, middle ribbon"]
}
