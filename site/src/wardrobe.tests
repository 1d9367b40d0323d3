import test_tabs { css, wait }
import ./audience {
  drag_top, has_opening_outfits, headline, hold_a_wave, next_outfit, outfits, paintings, placement,
  take_a_seat, wardrobe_note,
}

with test_tabs

test "an outfit is painted on the back, and shows only after a tip" {
  tab = take_a_seat()
  tab.click("Mermaid")
  expect headline(tab) == "Presenting the Ringmaster" and tab.is_disabled("Ringmaster")
  expect next_outfit(tab) == "Mermaid"
  tab.click("Tip the top")
  wait(3s)
  expect headline(tab) == "Presenting the Mermaid" and tab.is_disabled("Mermaid")
  tab.click("Harlequin")
  expect tab.count(css(".spotlight .first image[href='/art/harlequin.svg']")) == 5
  expect tab.count(css(".spotlight .second image[href='/art/mermaid.svg']")) == 5
}

test "a choice waits while a peg holds a wave, and goes on the back afterward" {
  set_time_limit(120s)
  tab = take_a_seat()
  hold_a_wave(tab, 3)
  tab.click("Mermaid")
  expect paintings(tab)[..5].join(" ") == "sorceress sorceress ringmaster ringmaster ringmaster"
  expect has_opening_outfits(tab) and next_outfit(tab) == "Mermaid"
  expect wardrobe_note(tab) == "The Mermaid goes on once the ladder is at rest."
  tab.click("Pinch block 3")
  wait(2s)
  expect headline(tab) == "Presenting the Sorceress" and outfits(tab) == "mermaid sorceress"
  expect next_outfit(tab) == "Mermaid" and wardrobe_note(tab) == ""
  tab.click("Tip the top")
  wait(3s)
  expect headline(tab) == "Presenting the Mermaid"
}

test "a choice waits for a falling wave to run out" {
  set_time_limit(120s)
  tab = take_a_seat()
  tab.click("Tip the top")
  wait(950ms)
  tab.click("Mermaid")
  expect paintings(tab)[..5].join(" ") == "sorceress sorceress falling ringmaster ringmaster"
  always(() => has_opening_outfits(tab) == (headline(tab) == "Quick change!"), () => wait(1500ms))
  expect headline(tab) == "Presenting the Sorceress" and outfits(tab) == "mermaid sorceress"
}

test "a later choice replaces a waiting one" {
  tab = take_a_seat()
  hold_a_wave(tab, 3)
  always(
    () => not outfits(tab).contains("mermaid"),
    () => {
      tab.click("Mermaid")
      tab.click("Harlequin")
      tab.click("Pinch block 3")
      wait(2s)
    },
  )

  expect headline(tab) == "Presenting the Sorceress" and outfits(tab) == "harlequin sorceress"
}

test "while a choice waits, further tips bring round the outfits that are already there" {
  set_time_limit(120s)
  tab = take_a_seat()
  hold_a_wave(tab, 4)
  tab.click("Mermaid")
  tab.click("Tip the top")
  wait(1500ms)
  expect headline(tab) == "Holding 2 waves" and paintings(tab)[0] == "ringmaster"
  tab.click("Pinch block 4")
  wait(2s)
  expect headline(tab) == "Presenting the Ringmaster" and outfits(tab) == "ringmaster mermaid"
}

test "a waiting choice is dropped if that outfit ends up in front" {
  tab = take_a_seat()
  hold_a_wave(tab, 4)
  tab.click("Mermaid")
  tab.click("Ringmaster")
  expect wardrobe_note(tab) == "The Ringmaster goes on once the ladder is at rest."
  tab.click("Tip the top")
  wait(1500ms)
  expect next_outfit(tab) == "On stage" and tab.is_disabled("Ringmaster")
  tab.click("Pinch block 4")
  wait(3s)
  expect headline(tab) == "Presenting the Ringmaster" and has_opening_outfits(tab)
  expect next_outfit(tab) == "Sorceress" and wardrobe_note(tab) == ""
}

test "a choice waits while a hand holds the top block part way over" {
  set_time_limit(120s)
  tab = take_a_seat(has_touch_screen: true)
  grip = drag_top(tab, 60.0, pointer: :finger(1))
  tab.press_in("Harlequin", "enter")
  wait(200ms)
  expect placement(tab, 1).contains("rotateX(-60deg)")
  expect next_outfit(tab) == "Harlequin" and has_opening_outfits(tab)
  grip.let_go()
  wait(1s)
  expect headline(tab) == "Presenting the Ringmaster" and outfits(tab) == "ringmaster harlequin"
}

test "at rest a choice goes on the back at once, even with a peg on or the ladder turned round" {
  tab = take_a_seat()
  tab.type("Turn", each("-30", "180"))
  tab.click("Pinch block 3")
  tab.click("Mermaid")
  expect tab.count(css(".mirror .second image[href='/art/mermaid.svg']")) == 5
  expect outfits(tab) == "ringmaster mermaid" and wardrobe_note(tab) == ""
}

test "the outfit on stage can't be chosen, so it doesn't replace a waiting one" {
  tab = take_a_seat()
  hold_a_wave(tab, 3)
  tab.click("Mermaid")
  expect tab.is_disabled("Sorceress")
  tab.press_in("Sorceress", "enter")
  expect next_outfit(tab) == "Mermaid"
}

test "a waiting choice goes on when taking a block away leaves the ladder at rest" {
  tab = take_a_seat()
  tab.click("Pinch block 6")
  tab.click("Tip the top")
  wait(20s)  // By now even the sway has stopped, so no more frames will come.
  tab.click("Mermaid")
  expect has_opening_outfits(tab)
  tab.click("Remove a block")
  expect outfits(tab) == "mermaid sorceress" and wardrobe_note(tab) == ""
}
