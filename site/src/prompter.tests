import test_tabs { BrowserTab, becomes_true, css, wait }
import ./audience {
  change_scene, concertina_in_nine, headline, hint, length, open_puzzle, press_each, stars,
  take_a_seat, tally, unmet, whereabouts,
}
import ./puzzle { Puzzle }

with test_tabs

fn ask_to_be_shown(title: Str) -> BrowserTab {
  tab = take_a_seat()
  open_puzzle(tab, title)
  press_each(tab, ["Pinch block 2"])
  change_scene(tab, "Show me")
  tab
}

// The moves that are named until the pose is struck. Only one that stays a second is sure to be
// seen.
fn watch(tab: BrowserTab) -> List<Text> {
  var named = List<Text>()
  for _ in 0..60 {
    line = headline(tab)
    if line == "That's the pose" { break }
    if line.contains(" of ") and not named.has(line) { named.push(line) }
    wait(1s)
  }

  named
}

test "Show me starts again, names and plays each move of a par solution, and earns nothing" {
  set_time_limit(120s)
  tab = ask_to_be_shown("The Concertina")
  expect tally(tab) == "Moves 0 Par 9" and tab.count(css(".peg")) == 0
  expect watch(tab) == [
    "1 of 9: Add a block", "2 of 9: Choose the Harlequin", "3 of 9: Tip the top",
    "4 of 9: Choose the Mermaid", "5 of 9: Tuck the rose ticket", "6 of 9: Pinch block 6",
    "7 of 9: Tip the top", "8 of 9: Pinch block 3", "9 of 9: Tip the top",
  ]

  expect unmet(tab).is_empty() and tally(tab) == "Moves 9 Par 9"
  expect stars(tab) == 0 and tab.count(css(".ovation")) == 0
}

test "Show me first says how many moves it will make, and then what each one does" {
  tab = take_a_seat()
  open_puzzle(tab, "Low Tide")
  change_scene(tab, "Show me")
  expect headline(tab) == "Watch closely: 4 moves"
  expect hint(tab) == "A move of your own stops the lesson."
  wait(1500ms)
  expect headline(tab) == "1 of 4: Remove a block" and hint(tab) == "That leaves 5."
  wait(1500ms)
  expect headline(tab) == "2 of 4: Choose the Mermaid" and hint(tab) == "It's painted on the back."
}

test "every puzzle's moves are all named, even a last one that takes no time" {
  set_time_limit(240s)
  tab = take_a_seat()
  tab.set_frame_rate(20)
  for puzzle in Puzzle.all {
    open_puzzle(tab, puzzle.title)
    change_scene(tab, "Show me")
    expect watch(tab).size == puzzle.par and unmet(tab).is_empty()
  }
}

test "a move of the visitor's own stops Show me, and finishing from there earns nothing" {
  tab = ask_to_be_shown("The Concertina")
  expect becomes_true(3s, () => headline(tab) == "1 of 9: Add a block")
  tab.click("Harlequin")
  wait(10s)
  expect tally(tab) == "Moves 2 Par 9" and headline(tab) == "Presenting the Ringmaster"
  expect hint(tab) == "There's no score after Show me. Start again to earn your stars."
  press_each(tab, concertina_in_nine[2..])
  expect headline(tab) == "That's the pose" and stars(tab) == 0
}

test "looking closer or picking up a ticket doesn't stop Show me" {
  tab = ask_to_be_shown("Now You See It")
  for button in ["Slow motion", "Tuck the gold ticket", "Slow motion"] { tab.click(button) }
  expect becomes_true(5s, () => headline(tab) == "2 of 3: Tuck the gold ticket")
  expect hint(tab) == "It goes under block 4's middle ribbon."
  expect whereabouts(tab)[0] == "Front of block 4, middle ribbon"
  wait(6s)
  expect headline(tab) == "That's the pose"
}

test "Show me doesn't follow the visitor to another ladder" {
  tab = ask_to_be_shown("A Tall Story")
  wait(2s)
  expect length(tab) == "7 blocks"
  change_scene(tab, each("Free play", "Start again"))
  wait(10s)
  expect length(tab) == "6 blocks" and headline(tab) == "Presenting the Ringmaster"
}
