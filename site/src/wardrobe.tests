import test_tabs { BrowserTab, css, wait }
import ./audience { headline, paintings, placement, take_a_seat }

with test_tabs

// Every outfit that's on some block, on stage or in the mirror: the first faces, then the second.
fn outfits(tab: BrowserTab) -> Text {
  var found = List<Text>()
  for face in ["first", "second"] {
    for painted in Outfit.all {
      if tab.count(css(".{face} [href='/art/{painted.name}.svg']")) > 0 { found.push(painted.name) }
    }
  }

  found.join(" ")
}

fn has_opening_outfits(tab: BrowserTab) -> Bool { outfits(tab) == "ringmaster sorceress" }

fn next_outfit(tab: BrowserTab) -> Text {
  tab.texts(css(".wardrobe [aria-pressed=true]")).join(" ")
}

fn note(tab: BrowserTab) -> Text { tab.texts(css(".waiting")).join(" ") }

fn hold_a_wave(tab: BrowserTab, number: Int) {
  tab.click("Pinch block {number}")
  tab.click("Tip the top")
  wait(1500ms)
  expect headline(tab) == "Holding 1 wave"
}

// Drags the top block a third of the way over, and keeps a finger on it.
fn hold_the_top(tab: BrowserTab) {
  tab.finger_down(css(".spotlight .block-1"), 50, 30)
  tab.finger_move(css(".spotlight .block-1"), 50, 80)
  wait(500ms)
}

test "an outfit is painted on the back, and shows only after a tip" {
  tab = take_a_seat()
  tab.click("Mermaid")
  expect headline(tab) == "Presenting the Ringmaster" and tab.is_disabled("Ringmaster")
  expect tab.texts(css(".wardrobe [aria-pressed=true]")) == ["Mermaid"]
  tab.click("Tip the top")
  wait(3s)
  expect headline(tab) == "Presenting the Mermaid" and tab.is_disabled("Mermaid")
  tab.click("Harlequin")
  expect tab.count(css(".spotlight .first image[href='/art/harlequin.svg']")) == 5
  expect tab.count(css(".spotlight .second image[href='/art/mermaid.svg']")) == 5
}

test "a choice waits while a peg holds a wave, and goes on the back afterward" {
  set_time_limit(120s)
  tab = take_a_seat()
  hold_a_wave(tab, 3)
  tab.click("Mermaid")
  expect paintings(tab)[..5].join(" ") == "sorceress sorceress ringmaster ringmaster ringmaster"
  expect has_opening_outfits(tab) and next_outfit(tab) == "Mermaid"
  expect note(tab) == "The Mermaid goes on once the ladder is at rest."
  tab.click("Pinch block 3")
  wait(2s)
  expect headline(tab) == "Presenting the Sorceress" and outfits(tab) == "mermaid sorceress"
  expect next_outfit(tab) == "Mermaid" and note(tab) == ""
  tab.click("Tip the top")
  wait(3s)
  expect headline(tab) == "Presenting the Mermaid"
}

test "a choice waits for a falling wave to run out" {
  set_time_limit(120s)
  tab = take_a_seat()
  tab.click("Tip the top")
  wait(950ms)
  tab.click("Mermaid")
  expect paintings(tab)[..5].join(" ") == "sorceress sorceress falling ringmaster ringmaster"
  always(() => has_opening_outfits(tab) == (headline(tab) == "Quick change!"), () => wait(1500ms))
  expect headline(tab) == "Presenting the Sorceress" and outfits(tab) == "mermaid sorceress"
}

test "a later choice replaces a waiting one" {
  tab = take_a_seat()
  hold_a_wave(tab, 3)
  always(
    () => not outfits(tab).contains("mermaid"),
    () => {
      tab.click("Mermaid")
      tab.click("Harlequin")
      tab.click("Pinch block 3")
      wait(2s)
    },
  )

  expect headline(tab) == "Presenting the Sorceress" and outfits(tab) == "harlequin sorceress"
}

test "while a choice waits, further tips bring round the outfits that are already there" {
  set_time_limit(120s)
  tab = take_a_seat()
  hold_a_wave(tab, 4)
  tab.click("Mermaid")
  tab.click("Tip the top")
  wait(1500ms)
  expect headline(tab) == "Holding 2 waves" and paintings(tab)[0] == "ringmaster"
  tab.click("Pinch block 4")
  wait(2s)
  expect headline(tab) == "Presenting the Ringmaster" and outfits(tab) == "ringmaster mermaid"
}

test "a waiting choice is dropped if that outfit ends up in front" {
  tab = take_a_seat()
  hold_a_wave(tab, 4)
  tab.click("Mermaid")
  tab.click("Ringmaster")
  expect note(tab) == "The Ringmaster goes on once the ladder is at rest."
  tab.click("Tip the top")
  wait(1500ms)
  expect next_outfit(tab) == "On stage" and tab.is_disabled("Ringmaster")
  tab.click("Pinch block 4")
  wait(3s)
  expect headline(tab) == "Presenting the Ringmaster" and has_opening_outfits(tab)
  expect next_outfit(tab) == "Sorceress" and note(tab) == ""
}

test "a choice waits while a hand holds the top block part way over" {
  set_time_limit(120s)
  tab = take_a_seat(has_touch_screen: true)
  hold_the_top(tab)
  tab.press_in("Harlequin", "enter")
  wait(200ms)
  expect placement(tab, 1).contains("rotateX(-60deg)")
  expect next_outfit(tab) == "Harlequin" and has_opening_outfits(tab)
  tab.finger_up()
  wait(1s)
  expect headline(tab) == "Presenting the Ringmaster" and outfits(tab) == "ringmaster harlequin"
}

test "at rest a choice goes on the back at once, even with a peg on or the ladder turned round" {
  tab = take_a_seat()
  tab.type("Turn", each("-30", "180"))
  tab.click("Pinch block 3")
  tab.click("Mermaid")
  expect tab.count(css(".mirror .second image[href='/art/mermaid.svg']")) == 5
  expect outfits(tab) == "ringmaster mermaid" and note(tab) == ""
}

test "the outfit on stage can't be chosen, so it doesn't replace a waiting one" {
  tab = take_a_seat()
  hold_a_wave(tab, 3)
  tab.click("Mermaid")
  expect tab.is_disabled("Sorceress")
  tab.press_in("Sorceress", "enter")
  expect next_outfit(tab) == "Mermaid"
}

test "a waiting choice goes on when taking a block away leaves the ladder at rest" {
  tab = take_a_seat()
  tab.click("Pinch block 6")
  tab.click("Tip the top")
  wait(20s)  // By now even the sway has stopped, so no more frames will come.
  tab.click("Mermaid")
  expect has_opening_outfits(tab)
  tab.click("Remove a block")
  expect outfits(tab) == "mermaid sorceress" and note(tab) == ""
}

test "one finger can choose an outfit while another holds the top block" {
  set_time_limit(120s)
  tab = take_a_seat(has_touch_screen: true)
  hold_the_top(tab)
  tab.finger_down("Harlequin", 20, 20, finger: 2)
  tab.finger_up(finger: 2)
  expect next_outfit(tab) == "Harlequin" and has_opening_outfits(tab)
  tab.finger_up()
  wait(1s)
  expect headline(tab) == "Presenting the Ringmaster" and outfits(tab) == "ringmaster harlequin"
}

test "a finger that slides off an outfit, or scrolls from one, doesn't choose it" {
  set_time_limit(120s)
  tab = take_a_seat(has_touch_screen: true)
  hold_the_top(tab)
  for (x, y) in [(-40.0, 20.0), (120.0, 20.0), (20.0, -40.0), (20.0, 140.0)] {
    tab.finger_down("Harlequin", 20, 20, finger: 2)
    tab.finger_move("Harlequin", x, y, finger: 2)
    tab.finger_up(finger: 2)
  }

  tab.finger_up()
  tab.resize(360, 700)
  tab.finger_down("Harlequin", 20, 10)
  tab.finger_move("Harlequin", 20, -50)
  tab.finger_up()
  wait(1s)
  expect has_opening_outfits(tab) and note(tab) == ""
  tab.tap("Harlequin")
  expect outfits(tab) == "ringmaster harlequin"
}
