import test_tabs { css, wait }
import ./audience {
  change_scene, headline, next_outfit, open_puzzle, paintings, placement, take_a_seat,
}

with test_tabs

test "a tip changes the whole costume, and another changes it back" {
  set_time_limit(120s)
  tab = take_a_seat()
  expect headline(tab) == "Presenting the Ringmaster"
  tab.click("Tip the top")
  wait(950ms)
  expect headline(tab) == "Quick change!"
  expect paintings(tab).join(" ") == "sorceress sorceress falling ringmaster ringmaster props-first"
  wait(2s)
  expect headline(tab) == "Presenting the Sorceress"
  expect paintings(tab).join(" ") == "sorceress ".repeat(5) + "props-second"
  tab.click("Tip the top")
  wait(3s)
  expect paintings(tab).join(" ") == "ringmaster ".repeat(5) + "props-first"
}

test "each block ends up where it began, with its own slice of the painting" {
  set_time_limit(120s)
  tab = take_a_seat()
  expect placement(tab, 4).contains("3.09em, 0em) rotateX(0deg)")
  tab.click("Tip the top")
  wait(3s)
  expect placement(tab, 3).contains("2.06em, 0em) rotateX(-180deg)")
  expect placement(tab, 4).contains("3.09em, 0em) rotateX(180deg)")
  expect tab.attribute(css(".spotlight .block-4 .second .painting"), "viewBox") == "0 300 160 100"
}

test "a double click sends two waves down together" {
  set_time_limit(120s)
  tab = take_a_seat()
  tab.double_click("Tip the top")
  wait(1680ms)
  expect headline(tab) == "2 waves at once!"
  expect paintings(tab).join(" ") == "ringmaster ringmaster falling sorceress sorceress falling"
  wait(2s)
  expect headline(tab) == "Presenting the Ringmaster"
}

test "three waves leave the performer in the other outfit" {
  tab = take_a_seat()
  tab.click("Three waves")
  wait(1700ms)
  expect headline(tab) == "3 waves at once!"
  wait(2s)
  expect headline(tab) == "Presenting the Sorceress"
}

test "hammering on the button sends four waves and no more" {
  tab = take_a_seat()
  tab.click("Pinch block 6")  // There's room for five above this peg.
  for _ in 0..7 { tab.click("Tip the top") }
  wait(6s)
  expect headline(tab) == "Holding 4 waves" and tab.is_enabled("Tip the top")
}

test "a reload starts free play afresh, and leaves the sound as it was set" {
  set_time_limit(120s)
  tab = take_a_seat()
  opening = tab.screen()
  tab.click("Add a block")
  tab.click("Mermaid")
  tab.click("Tuck the gold ticket")
  tab.click("Block 1, left ribbon")
  tab.click("Pinch block 3")
  tab.click("Tip the top")
  wait(1500ms)
  tab.click("Harlequin")
  tab.click("Slow motion")
  tab.click("Three waves")
  tab.click("Tuck the rose ticket")
  tab.type("Turn", "120")
  expect tab.screen() != opening and tab.count(css(".peg")) > 0 and tab.is_checked("Slow motion")

  tab.reload()
  wait(1s)  // A tip that had outlasted the reload would set off now.
  expect tab.screen() == opening and headline(tab) == "Presenting the Ringmaster"
  expect paintings(tab).join(" ") == "ringmaster ".repeat(5) + "props-first"
  expect next_outfit(tab) == "Sorceress"
  expect tab.count(css(".peg, .tucked, .vacancy")) == 0
  expect tab.value("Turn") == "-30" and not tab.is_checked("Slow motion")
  expect not tab.is_checked("Sound")
}

test "random play doesn't break the page" {
  set_time_limit(120s)
  take_a_seat().run_random_steps(40)
}

test "random play in a puzzle, or while being shown one, doesn't break the page" {
  set_time_limit(120s)
  tab = take_a_seat()
  open_puzzle(tab, "The Grand Finale")
  change_scene(tab, each("Start again", "Show me"))
  tab.run_random_steps(40)
}
