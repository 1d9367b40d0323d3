import test_tabs { BrowserTab, css, wait }
import ./audience {
  center_of, click_at, headline, hold_phone, open_puzzle, pegs, press_each, take_a_seat, tally,
  tap_at, touch, whereabouts,
}

with test_tabs

fn block_number(number: Int) -> Text { css(".spotlight .block-{number}") }

fn phone_with_gold_under(ribbon: Str) -> BrowserTab {
  tab = take_a_seat(has_touch_screen: true)
  _ = hold_phone(tab, 844, 390)
  press_each(tab, ["Tuck the gold ticket", ribbon])
  tab
}

test "a tap on the middle of the top block tips it, and leaves its ticket (taps case 1)" {
  set_time_limit(120s)
  tab = phone_with_gold_under("Block 1, left ribbon")
  tap_at(tab, center_of(tab, block_number(1)))
  wait(3s)
  expect whereabouts(tab)[0] == "Back of block 2, left ribbon"
  expect headline(tab) == "Presenting the Sorceress"
}

test "the top block can be dragged from its middle, beside a ticket (taps case 1)" {
  set_time_limit(120s)
  tab = phone_with_gold_under("Block 1, right ribbon")
  middle = center_of(tab, block_number(1))
  touch(tab, middle)
  tab.finger_move(css("main"), middle.x, middle.y + 160.0)
  wait(500ms)
  tab.finger_up()
  wait(3s)
  expect whereabouts(tab)[0] == "Back of block 2, right ribbon"
}

test "a tap on a lower block pinches it, and one on its ticket pulls that out (taps case 1)" {
  set_time_limit(120s)
  tab = phone_with_gold_under("Block 3, left ribbon")
  tap_at(tab, center_of(tab, block_number(3)))
  wait(600ms)
  expect pegs(tab) == "3" and whereabouts(tab)[0] == "Front of block 3, left ribbon"
  tap_at(tab, center_of(tab, css(".spotlight .tucked")))
  expect pegs(tab) == "3" and whereabouts(tab)[0] == "In your pocket"
}

test "a tap tips a tall ladder on an upright phone, and counts as a tip (taps case 2)" {
  set_time_limit(120s)
  tab = take_a_seat(has_touch_screen: true)
  _ = hold_phone(tab, 390, 800)
  open_puzzle(tab, "A Tall Story")
  for _ in 0..3 { tab.click("Add a block") }
  press_each(tab, ["Tuck the gold ticket", "Block 1, right ribbon"])
  tap_at(tab, center_of(tab, block_number(1)))
  wait(4s)
  expect whereabouts(tab)[0] == "Back of block 2, right ribbon"
  expect headline(tab) == "Presenting the Sorceress" and tally(tab) == "Moves 5 Par 11"
}

test "a click on a pinched block's lit ribbon tucks, and one on its peg frees it (taps case 3)" {
  set_time_limit(120s)
  tab = take_a_seat()
  press_each(tab, ["Pinch block 3", "Tip the top"])
  wait(8s)  // The sway has to die down too.
  press_each(tab, ["Tuck the gold ticket"])
  click_at(tab, center_of(tab, "Block 3, right ribbon"))
  wait(600ms)
  expect whereabouts(tab)[0] == "Front of block 3, right ribbon"
  expect pegs(tab) == "3" and headline(tab) == "Holding 1 wave"
  click_at(tab, center_of(tab, css(".spotlight .first .peg")))
  expect pegs(tab) == ""
}
