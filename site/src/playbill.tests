import test_tabs { css, wait }
import ./audience { block_count, headline, hint, length, paintings, take_a_seat }

with test_tabs

test "the ladder grows to twelve blocks and shrinks to five" {
  tab = take_a_seat()
  for _ in 0..6 { tab.click("Add a block") }
  expect length(tab) == "12 blocks" and tab.is_disabled("Add a block")
  expect block_count(tab) == 12
  for _ in 0..7 { tab.click("Remove a block") }
  expect length(tab) == "5 blocks" and tab.is_disabled("Remove a block")
}

test "a pinch leaves the performer half dressed, and waves pile up behind it" {
  set_time_limit(120s)
  tab = take_a_seat()
  tab.click("Pinch block 3")
  expect hint(tab) == "The next wave will stop at block 3."
  expect tab.count(css(".spotlight .peg")) == 2 and tab.count(css(".spotlight .block-3 .peg")) == 2
  tab.click("Tip the top")
  wait(2s)
  expect paintings(tab)[..4].join(" ") == "sorceress sorceress ringmaster ringmaster"
  tab.click("Tip the top")
  wait(1s)
  expect headline(tab) == "Holding 2 waves" and tab.is_disabled("Tip the top")
  expect hint(tab) == "There's no room for another. Take a peg off to let go."
  tab.click("Pinch block 3")
  wait(3s)
  expect headline(tab) == "Presenting the Ringmaster" and tab.count(css(".peg")) == 0
}

test "a pinch can catch a block in midair" {
  set_time_limit(120s)
  tab = take_a_seat()
  tab.click("Tip the top")
  wait(900ms)
  tab.click("Pinch block 3")
  wait(2s)
  expect paintings(tab)[2] == "falling" and headline(tab) == "Holding 1 wave"
}

test "taking away a pinched block lets its wave finish" {
  tab = take_a_seat()
  tab.click("Pinch block 6")
  tab.double_click("Tip the top")
  wait(4s)
  expect headline(tab) == "Holding 2 waves"
  tab.click("Remove a block")
  wait(1s)
  expect headline(tab) == "Presenting the Ringmaster"
}

test "slow motion makes a wave last five times as long" {
  tab = take_a_seat()
  tab.click("Slow motion")
  tab.click("Tip the top")
  wait(9s)
  expect headline(tab) == "Quick change!"
  wait(1s)
  expect headline(tab) == "Presenting the Sorceress"
}

test "the slider turns the ladder round, and the mirror goes on showing its back" {
  tab = take_a_seat()
  tab.type("Turn", "120")
  expect (tab.attribute(css(".spotlight .chain"), "style") else "").contains("y 120deg")
  expect (tab.attribute(css(".mirror .chain"), "style") else "").contains("y 196deg")
}
