import test_tabs { BrowserTab, css, wait }
import ./audience {
  change_scene, desk, drag_top, headline, next_outfit, open_puzzle, paintings, placement,
  press_each, resize_window, sideways_phone, take_a_seat, tally, upright_phone, wardrobe_note,
  whereabouts,
}

with test_tabs

// Every outfit that's on some block, on stage or in the mirror: the first faces, then the second.
fn outfits(tab: BrowserTab) -> Text {
  var found = List<Text>()
  for face in ["first", "second"] {
    for painted in Outfit.all {
      if tab.count(css(".{face} [href='/art/{painted.name}.svg']")) > 0 { found.push(painted.name) }
    }
  }

  found.join(" ")
}

fn has_opening_outfits(tab: BrowserTab) -> Bool { outfits(tab) == "ringmaster sorceress" }

fn hold_a_wave(tab: BrowserTab, number: Int) {
  tab.click("Pinch block {number}")
  tab.click("Tip the top")
  wait(1500ms)
  expect headline(tab) == "Holding 1 wave"
}

test "an outfit is painted on the back, and shows only after a tip" {
  tab = take_a_seat()
  tab.click("Mermaid")
  expect headline(tab) == "Presenting the Ringmaster" and tab.is_disabled("Ringmaster")
  expect next_outfit(tab) == "Mermaid"
  tab.click("Tip the top")
  wait(3s)
  expect headline(tab) == "Presenting the Mermaid" and tab.is_disabled("Mermaid")
  tab.click("Harlequin")
  expect tab.count(css(".spotlight .first image[href='/art/harlequin.svg']")) == 5
  expect tab.count(css(".spotlight .second image[href='/art/mermaid.svg']")) == 5
}

test "a choice waits while a peg holds a wave, and goes on the back afterward" {
  set_time_limit(120s)
  tab = take_a_seat()
  hold_a_wave(tab, 3)
  tab.click("Mermaid")
  expect paintings(tab)[..5].join(" ") == "sorceress sorceress ringmaster ringmaster ringmaster"
  expect has_opening_outfits(tab) and next_outfit(tab) == "Mermaid"
  expect wardrobe_note(tab) == "The Mermaid goes on once the ladder is at rest."
  tab.click("Pinch block 3")
  wait(2s)
  expect headline(tab) == "Presenting the Sorceress" and outfits(tab) == "mermaid sorceress"
  expect next_outfit(tab) == "Mermaid" and wardrobe_note(tab) == ""
  tab.click("Tip the top")
  wait(3s)
  expect headline(tab) == "Presenting the Mermaid"
}

test "a choice waits for a falling wave to run out" {
  set_time_limit(120s)
  tab = take_a_seat()
  tab.click("Tip the top")
  wait(950ms)
  tab.click("Mermaid")
  expect paintings(tab)[..5].join(" ") == "sorceress sorceress falling ringmaster ringmaster"
  always(() => has_opening_outfits(tab) == (headline(tab) == "Quick change!"), () => wait(1500ms))
  expect headline(tab) == "Presenting the Sorceress" and outfits(tab) == "mermaid sorceress"
}

test "a later choice replaces a waiting one" {
  tab = take_a_seat()
  hold_a_wave(tab, 3)
  always(
    () => not outfits(tab).contains("mermaid"),
    () => {
      tab.click("Mermaid")
      tab.click("Harlequin")
      tab.click("Pinch block 3")
      wait(2s)
    },
  )

  expect headline(tab) == "Presenting the Sorceress" and outfits(tab) == "harlequin sorceress"
}

test "while a choice waits, further tips bring round the outfits that are already there" {
  set_time_limit(120s)
  tab = take_a_seat()
  hold_a_wave(tab, 4)
  tab.click("Mermaid")
  tab.click("Tip the top")
  wait(1500ms)
  expect headline(tab) == "Holding 2 waves" and paintings(tab)[0] == "ringmaster"
  tab.click("Pinch block 4")
  wait(2s)
  expect headline(tab) == "Presenting the Ringmaster" and outfits(tab) == "ringmaster mermaid"
}

test "a waiting choice is dropped if that outfit ends up in front" {
  tab = take_a_seat()
  hold_a_wave(tab, 4)
  tab.click("Mermaid")
  tab.click("Ringmaster")
  expect wardrobe_note(tab) == "The Ringmaster goes on once the ladder is at rest."
  tab.click("Tip the top")
  wait(1500ms)
  expect next_outfit(tab) == "On stage" and tab.is_disabled("Ringmaster")
  tab.click("Pinch block 4")
  wait(3s)
  expect headline(tab) == "Presenting the Ringmaster" and has_opening_outfits(tab)
  expect next_outfit(tab) == "Sorceress" and wardrobe_note(tab) == ""
}

test "a choice waits while a hand holds the top block part way over" {
  set_time_limit(120s)
  tab = take_a_seat(has_touch_screen: true)
  grip = drag_top(tab, 60.0, pointer: :finger(1))
  tab.press_in("Harlequin", "enter")
  wait(200ms)
  expect placement(tab, 1).contains("rotateX(-60deg)")
  expect next_outfit(tab) == "Harlequin" and has_opening_outfits(tab)
  grip.let_go()
  wait(1s)
  expect headline(tab) == "Presenting the Ringmaster" and outfits(tab) == "ringmaster harlequin"
}

test "at rest a choice goes on the back at once, even with a peg on or the ladder turned round" {
  tab = take_a_seat()
  tab.type("Turn", each("-30", "180"))
  tab.click("Pinch block 3")
  tab.click("Mermaid")
  expect tab.count(css(".mirror .second image[href='/art/mermaid.svg']")) == 5
  expect outfits(tab) == "ringmaster mermaid" and wardrobe_note(tab) == ""
}

test "the outfit on stage can't be chosen, so it doesn't replace a waiting one" {
  tab = take_a_seat()
  hold_a_wave(tab, 3)
  tab.click("Mermaid")
  expect tab.is_disabled("Sorceress")
  tab.press_in("Sorceress", "enter")
  expect next_outfit(tab) == "Mermaid"
}

test "a waiting choice goes on when taking a block away leaves the ladder at rest" {
  tab = take_a_seat()
  tab.click("Pinch block 6")
  tab.click("Tip the top")
  wait(20s)  // By now even the sway has stopped, so no more frames will come.
  tab.click("Mermaid")
  expect has_opening_outfits(tab)
  tab.click("Remove a block")
  expect outfits(tab) == "mermaid sorceress" and wardrobe_note(tab) == ""
}

test "one finger can choose an outfit while another holds the top block" {
  set_time_limit(120s)
  tab = take_a_seat(has_touch_screen: true)
  grip = drag_top(tab, 60.0, pointer: :finger(1))
  tab.finger_down("Harlequin", 20, 20, finger: 2)
  tab.finger_up(finger: 2)
  expect next_outfit(tab) == "Harlequin" and has_opening_outfits(tab)
  grip.let_go()
  wait(1s)
  expect headline(tab) == "Presenting the Ringmaster" and outfits(tab) == "ringmaster harlequin"
}

test "a finger that slides off an outfit, or scrolls from one, doesn't choose it" {
  set_time_limit(120s)
  tab = take_a_seat(has_touch_screen: true)
  grip = drag_top(tab, 60.0, pointer: :finger(1))
  for (x, y) in [(-40.0, 20.0), (120.0, 20.0), (20.0, -40.0), (20.0, 140.0)] {
    tab.finger_down("Harlequin", 20, 20, finger: 2)
    tab.finger_move("Harlequin", x, y, finger: 2)
    tab.finger_up(finger: 2)
  }

  grip.let_go()
  tab.resize(360, 700)
  tab.finger_down("Harlequin", 20, 10)
  tab.finger_move("Harlequin", 20, -50)
  tab.finger_up()
  wait(1s)
  expect has_opening_outfits(tab) and wardrobe_note(tab) == ""
  tab.tap("Harlequin")
  expect outfits(tab) == "ringmaster harlequin"
}

// Expects the ladder to be at rest in one outfit, with the other marked as next and on the back,
// which is the side that the mirror shows.
fn expect_bill(tab: BrowserTab, on_stage: Outfit, next: Outfit) {
  expect headline(tab) == "Presenting the {on_stage.title}" and tab.is_disabled(on_stage.title)
  expect next_outfit(tab) == next.title and wardrobe_note(tab) == ""
  for painted in [on_stage, next] {
    expect tab.count(css(".mirror [href='/art/{painted.name}.svg']")) == 5
  }
}

fn expect_tip(tab: BrowserTab, on_stage: Outfit, next: Outfit) {
  press_each(tab, ["Tip the top"])
  expect_bill(tab, on_stage, next)
}

fn start_the_parade() -> BrowserTab {
  tab = take_a_seat()
  expect not tab.is_checked("Costume parade")
  tab.click("Costume parade")
  expect tab.is_checked("Costume parade")
  tab
}

test "the parade brings on the whole wardrobe, and goes round again (parade case 1)" {
  set_time_limit(120s)
  tab = start_the_parade()
  expect_bill(tab, :ringmaster, :sorceress)
  expect_tip(tab, :sorceress, :harlequin)
  expect_tip(tab, :harlequin, :mermaid)
  expect_tip(tab, :mermaid, :ringmaster)
  expect_tip(tab, :ringmaster, :sorceress)
  expect_tip(tab, :sorceress, :harlequin)
}

test "switching on changes the next outfit without waiting for a tip (parade case 2)" {
  tab = take_a_seat()
  expect_tip(tab, :sorceress, :ringmaster)
  tab.press("p")
  expect_bill(tab, :sorceress, :harlequin)
}

test "a choice takes the parade's place, and the parade goes on from it (parade case 3)" {
  tab = start_the_parade()
  tab.click("Mermaid")
  wait(5s)
  expect_bill(tab, :ringmaster, :mermaid)
  expect_tip(tab, :mermaid, :ringmaster)
  expect_tip(tab, :ringmaster, :sorceress)
  expect_tip(tab, :sorceress, :harlequin)
}

test "switching off leaves both sides as they are (parade case 4)" {
  set_time_limit(120s)
  tab = start_the_parade()
  press_each(tab, ["Tip the top", "Tip the top", "Costume parade"])
  expect_bill(tab, :harlequin, :mermaid)
  expect_tip(tab, :mermaid, :harlequin)
  expect_tip(tab, :harlequin, :mermaid)
  expect_tip(tab, :mermaid, :harlequin)
}

fn drag_and_drop(tab: BrowserTab, degrees: F64) {
  grip = drag_top(tab, degrees)
  expect headline(tab) == "Quick change!"
  grip.let_go()
  wait(3s)
}

test "a drag moves the parade on only if it goes over (parade case 5)" {
  set_time_limit(120s)
  tab = start_the_parade()
  tab.click("Mermaid")
  drag_and_drop(tab, 60.0)
  expect_bill(tab, :ringmaster, :mermaid)
  drag_and_drop(tab, 180.0)
  expect_bill(tab, :mermaid, :ringmaster)
  drag_and_drop(tab, 180.0)  // Without the parade, the Mermaid would be next now.
  expect_bill(tab, :ringmaster, :sorceress)
}

test "Find's tip moves the parade on (parade case 6)" {
  tab = start_the_parade()
  press_each(tab, ["Tuck the gold ticket", "Block 1, left ribbon"])
  expect_tip(tab, :sorceress, :harlequin)
  expect whereabouts(tab)[0] == "Back of block 2, left ribbon"
  tab.click("Find the gold ticket")
  wait(3s)
  expect_bill(tab, :harlequin, :mermaid)
  expect whereabouts(tab)[0] == "Front of block 1, left ribbon"
}

test "a reload switches the parade off (parade case 7)" {
  tab = start_the_parade()
  expect_tip(tab, :sorceress, :harlequin)
  tab.reload()
  expect not tab.is_checked("Costume parade")
  expect_tip(tab, :sorceress, :ringmaster)
  expect_tip(tab, :ringmaster, :sorceress)
}

test "the parade's next outfit waits behind a peg, as a choice does" {
  tab = start_the_parade()
  hold_a_wave(tab, 3)
  expect has_opening_outfits(tab) and next_outfit(tab) == "Harlequin"
  expect wardrobe_note(tab) == "The Harlequin goes on once the ladder is at rest."
  tab.click("Pinch block 3")
  wait(2s)
  expect_bill(tab, :sorceress, :harlequin)
}

test "three waves at once take the parade one outfit on" {
  tab = start_the_parade()
  tab.click("Three waves")
  wait(4s)
  expect_bill(tab, :sorceress, :harlequin)
}

test "a puzzle has no parade, and free play's carries on afterward" {
  set_time_limit(120s)
  tab = start_the_parade()
  hold_a_wave(tab, 3)
  open_puzzle(tab, "The Concertina")
  expect tab.is_disabled("Costume parade") and tab.is_visible("For free play only.")
  tab.press("p")
  expect not tab.is_checked("Costume parade") and tally(tab) == "Moves 0 Par 9"
  expect_tip(tab, :sorceress, :ringmaster)
  change_scene(tab, "Free play")
  expect tab.is_checked("Costume parade") and next_outfit(tab) == "Harlequin"
  tab.click("Pinch block 3")
  wait(2s)
  expect_bill(tab, :sorceress, :harlequin)
}

test "the parade's switch stays put if it's pressed behind the closed curtain" {
  set_time_limit(120s)
  tab = take_a_seat()
  open_puzzle(tab, "Half and Half")
  tab.click("Free play")
  wait(600ms)
  tab.click("Costume parade")
  wait(1s)
  expect not tab.is_checked("Costume parade")
  expect_tip(tab, :sorceress, :ringmaster)
}

test "the parade's switch is in sight, and its note pushes no control about" {
  set_time_limit(120s)
  size = each(upright_phone, sideways_phone, desk)
  tab = start_the_parade()
  resize_window(tab, size)
  switches = css("[role=switch]")
  at_rest = tab.bounding_boxes(switches)
  expect at_rest[0].y + at_rest[0].height <= F64(size.1)
  tab.press("t")
  wait(500ms)
  expect wardrobe_note(tab) != "" and tab.bounding_boxes(switches) == at_rest
}

test "in a puzzle, choosing the outfit that's on the back costs nothing (taps case 7)" {
  tab = take_a_seat()
  open_puzzle(tab, "Half and Half")
  press_each(tab, ["Sorceress"])
  expect tally(tab) == "Moves 0 Par 2"
  expect_bill(tab, :ringmaster, :sorceress)
}

test "in a puzzle, a choice counts only if another outfit was next (taps case 8)" {
  set_time_limit(120s)
  tab = take_a_seat()
  open_puzzle(tab, "The Concertina")
  press_each(tab, ["Harlequin", "Harlequin"])
  expect tally(tab) == "Moves 1 Par 9"

  change_scene(tab, "Start again")
  press_each(tab, ["Pinch block 3", "Tip the top", "Ringmaster"])
  expect tally(tab) == "Moves 2 Par 9" and wardrobe_note(tab) == ""
  press_each(tab, ["Tip the top", "Pinch block 3"])
  wait(3s)
  expect headline(tab) == "Presenting the Ringmaster" and tally(tab) == "Moves 4 Par 9"

  change_scene(tab, "Start again")
  press_each(tab, ["Pinch block 3", "Tip the top", "Harlequin", "Harlequin"])
  expect tally(tab) == "Moves 3 Par 9"
  press_each(tab, ["Ringmaster", "Pinch block 3"])
  wait(3s)
  expect_bill(tab, :sorceress, :ringmaster)
  expect tally(tab) == "Moves 5 Par 9"
}
