import test_tabs { BrowserTab, becomes_true, css, open_tab, wait }
import ./audience {
  change_scene, concertina_in_nine, headline, open_puzzle, press_each, take_a_seat,
}

with test_tabs

// What the list says of a puzzle.
fn listed(tab: BrowserTab, puzzle: Puzzle) -> Text {
  tab.click("Puzzles")
  record = tab.texts(css("#record-{puzzle.name}")).join("")
  stars = tab.count(css("#record-{puzzle.name} .won"))
  tab.click("Back to the show")
  wait(600ms)
  record + " *".repeat(stars)
}

// Solves Half and Half in 2, with this many pegs on first that aren't needed.
fn solve_half_and_half(tab: BrowserTab, over_par: Int = 0) {
  open_puzzle(tab, "Half and Half")
  for _ in 0..over_par { press_each(tab, ["Pinch block 6"]) }
  press_each(tab, ["Pinch block 4", "Tip the top"])
  expect headline(tab) == "Solved in {2 + over_par}"
}

fn second_tab() -> BrowserTab {
  tab = open_tab("/")
  tab.set_frame_rate(25)
  tab
}

test "a best outlasts a reload and a worse score, and the reload opens in free play" {
  tab = take_a_seat()
  expect listed(tab, :half_and_half) == "Par 2"
  solve_half_and_half(tab)
  tab.reload()
  expect tab.count(css(".billboard, .peg")) == 0 and headline(tab) == "Presenting the Ringmaster"
  expect listed(tab, :half_and_half) == "Par 2 · Best 2 * * *"
  solve_half_and_half(tab, over_par: 2)
  expect listed(tab, :half_and_half) == "Par 2 · Best 2 * * *"
  expect listed(tab, :role_reversal) == "Par 3"
  expect tab.stored_keys(:local) == ["best/half_and_half", "sound"]
  expect tab.stored_keys(:session).is_empty() and tab.stored(:local, "best/half_and_half") == "2"
}

test "a better score replaces a best" {
  tab = take_a_seat()
  solve_half_and_half(tab, over_par: 3)
  expect listed(tab, :half_and_half) == "Par 2 · Best 5 *"
  solve_half_and_half(tab, over_par: 1)
  tab.reload()
  expect listed(tab, :half_and_half) == "Par 2 · Best 3 * *"
}

test "striking a pose in free play, or in another puzzle, earns nothing" {
  tab = take_a_seat()
  press_each(tab, ["Pinch block 4", "Tip the top"])
  open_puzzle(tab, "Role Reversal")
  press_each(tab, ["Pinch block 4", "Tip the top"])
  expect listed(tab, :half_and_half) == "Par 2" and tab.stored_keys(:local) == ["sound"]
}

test "Show me leaves no best, whoever finishes, until the visitor starts again" {
  set_time_limit(120s)
  tab = take_a_seat()
  open_puzzle(tab, "The Concertina")
  change_scene(tab, "Show me")
  expect becomes_true(40s, () => headline(tab) == "That's the pose")
  expect listed(tab, :concertina) == "Par 9"
  change_scene(tab, "Show me")
  expect becomes_true(3s, () => headline(tab) == "1 of 9: Add a block")
  press_each(tab, concertina_in_nine[1..])
  expect headline(tab) == "That's the pose" and listed(tab, :concertina) == "Par 9"
  change_scene(tab, "Start again")
  press_each(tab, concertina_in_nine)
  expect listed(tab, :concertina) == "Par 9 · Best 9 * * *"
}

test "two tabs that finish at the same moment both end up with the better score" {
  (one, other) = (take_a_seat(), second_tab())
  for tab in [one, other] {
    open_puzzle(tab, "Half and Half")
    press_each(tab, ["Pinch block 4"])
  }

  press_each(each(one, other), ["Pinch block 6"])
  for tab in [one, other] { tab.click("Tip the top") }
  wait(3s)
  for tab in [one, other] {
    expect headline(tab).starts_with("Solved")
    expect listed(tab, :half_and_half) == "Par 2 · Best 2 * * *"
  }

  expect one.stored(:local, "best/half_and_half") == "2"
}

test "a save keeps what another tab has saved, even before this one has heard of it" {
  tab = take_a_seat()
  tab.store(:local, "best/half_and_half", "2", is_heard: false)
  tab.store(:local, "best/concertina", "10", is_heard: false)
  solve_half_and_half(tab, over_par: 1)
  tab.reload()
  expect listed(tab, :half_and_half) == "Par 2 · Best 2 * * *"
  expect listed(tab, :concertina) == "Par 9 · Best 10 * *"
}

test "a worse score that another tab saves over a best is put right" {
  tab = take_a_seat()
  solve_half_and_half(tab)
  tab.store(:local, "best/half_and_half", "7")
  wait(100ms)
  expect tab.stored(:local, "best/half_and_half") == "2"
}

test "a damaged best is ignored, and spares the others" {
  tab = take_a_seat()
  tab.store(:local, "best/half_and_half", each("", "\{", "2.5", "-3", "1", "99999999999999999999"))
  tab.store(:local, "best/low_tide", "4")
  tab.reload()
  expect listed(tab, :half_and_half) == "Par 2" and listed(tab, :low_tide) == "Par 4 · Best 4 * * *"
  solve_half_and_half(tab, over_par: 1)
  expect tab.stored(:local, "best/half_and_half") == "3"
  expect tab.stored_keys(:local) == ["best/half_and_half", "best/low_tide", "sound"]
}

test "with storage full, a puzzle still plays, and its best lasts for the visit" {
  warning = "This browser wouldn't save a score, so it may be lost on a reload."
  tab = take_a_seat()
  tab.set_storage_full(true)
  solve_half_and_half(tab)
  tab.click("Puzzles")
  expect tab.is_visible(warning) and tab.stored(:local, "best/half_and_half") is none
  change_scene(tab, "Low Tide")
  expect listed(tab, :half_and_half) == "Par 2 · Best 2 * * *"
  tab.set_storage_full(false)
  solve_half_and_half(tab, over_par: 2)
  expect tab.stored(:local, "best/half_and_half") == "2"
}

// Renaming a puzzle's case would lose the best that's saved under it.
expect Puzzle.all.map(puzzle => puzzle.name).join(" ")
  == "half_and_half role_reversal now_you_see_it borrowed_belt low_tide sea_witch under_wraps "
    + "barbers_pole three_card_trick concertina tall_story grand_finale"
