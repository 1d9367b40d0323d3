// Touches that overlap or come close together: a second finger, and double taps.
import test_tabs { BoundingBox, BrowserTab, becomes_true, css, wait }
import ./audience {
  Spot, between_presses, block_number, center, center_of, drag_top, grab_top, has_opening_outfits,
  headline, is_curtain_closed, length, next_outfit, open_on_a_phone, open_puzzle, outfits,
  paintings, pegs, press_each, take_a_seat, tap_at, touch, upright_phone, wardrobe_note,
  whereabouts,
}

with test_tabs

test "one finger can tip the top while another pinches a block" {
  set_time_limit(120s)
  tab = take_a_seat(has_touch_screen: true)
  tab.finger_down(block_number(4), 50, 30)
  tab.finger_down("Tip the top", 20, 20, finger: 2)
  tab.finger_up(finger: 2)
  wait(2s)
  expect headline(tab) == "Holding 1 wave"
}

// What another finger does during a tap.
type Company = absent | stays_down | lands_later | lifts_sooner

// Where a control was, and what the page showed after a tap on it.
data Tap { box: BoundingBox, screen: Text }

// Taps the middle of the box, and lets any waves run out.
fn tap_in(tab: BrowserTab, box: BoundingBox, company: Company) -> Tap {
  heading = css(if tab.count(css("dialog")) > 0 { "dialog h2" } else { "h1" })
  if company is :stays_down | :lifts_sooner { tab.finger_down(heading, 5, 5, finger: 2) }
  touch(tab, center(box))
  if company == :lands_later { tab.finger_down(heading, 5, 5, finger: 2) }
  if company == :lifts_sooner { tab.finger_up(finger: 2) }
  tab.finger_up()
  if company is :stays_down | :lands_later { tab.finger_up(finger: 2) }
  wait(between_presses)
  expect becomes_true(8s, () => not headline(tab).ends_with("!") and not is_curtain_closed(tab))
  Tap { box, screen: tab.screen() }
}

// Taps each control that the page opens with, whatever they are, and then those that come and go.
// The list of puzzles would cover the others, so it's among the later ones.
fn tour_with_one_finger() -> List<Tap> {
  tab = take_a_seat(has_touch_screen: true)
  var taps = List<Tap>()
  controls = css("button:not(.vacancy, .box-office *), [role=switch]")
  for at in 0..tab.count(controls) {
    taps.push(tap_in(tab, tab.bounding_boxes(controls)[at], :absent))
  }

  later: List<Text> = [
    "Back to the show", "Block 1, left ribbon", css(".spotlight .tucked"), "Puzzles", "Low Tide",
    "Remove a block", "Start again", "Free play",
  ]

  for control in later { taps.push(tap_in(tab, tab.bounding_box(control), :absent)) }

  tab.close()
  taps
}

test "every control answers a tap in the same way, whatever another finger is doing" {
  set_time_limit(240s)
  taps = tour_with_one_finger()
  tab = take_a_seat(has_touch_screen: true)
  company = each(Company.stays_down, Company.lands_later, Company.lifts_sooner)
  for tap in taps { expect tap_in(tab, tap.box, company).screen == tap.screen }
}

test "two fingers that zoom the page press neither of the buttons under them" {
  set_time_limit(120s)
  tab = take_a_seat(has_touch_screen: true)
  tab.finger_down("Pinch block 2", 14, 14)
  tab.finger_down("Mermaid", 30, 10, finger: 2)
  opening = tab.screen()
  tab.finger_move("Mermaid", 30, 80, finger: 2)
  tab.finger_up(finger: 2)
  tab.finger_up()
  expect tab.screen() == opening
}

test "a tap on a button still counts if another finger takes a peg off meanwhile" {
  set_time_limit(120s)
  tab = open_on_a_phone(upright_phone)
  press_each(tab, ["Pinch block 4"])
  touch(tab, center_of(tab, "Tip the top"))
  tap_at(tab, center_of(tab, css(".spotlight .first .peg")), finger: 2)
  tab.finger_up()
  wait(3s)
  expect pegs(tab) == "" and paintings(tab).join(" ") == "sorceress ".repeat(5) + "props-second"
}

test "a double tap on a lit ribbon leaves the ticket tucked, with a finger resting" {
  set_time_limit(120s)
  tab = open_on_a_phone(upright_phone)
  press_each(tab, ["Tuck the gold ticket"])
  ribbon = center_of(tab, "Block 1, left ribbon")
  touch(tab, center_of(tab, css("h1")), finger: 2)
  tap_at(tab, ribbon)
  wait(100ms)
  tap_at(tab, ribbon)
  wait(3s)
  expect whereabouts(tab)[0] == "Front of block 1, left ribbon"
  expect headline(tab) == "Presenting the Ringmaster"
}

// Everything on the ladder that takes a press, and some buttons. `down` is how far down its box the
// finger lands.
table Aim       | target: Str                  | down: F64 {
  top_block     | ".spotlight .block-1"        | 0.5
  lower_block   | ".spotlight .block-2"        | 0.5
  peg           | ".spotlight .first .peg"     | 0.5
  ticket        | ".spotlight .tucked"         | 0.5
  lit_ribbon    | ".block-3 .right .vacancy"   | 0.5
  end_of_ribbon | ".block-3 .right .vacancy"   | -0.05
  tip_button    | "#tip"                       | 0.5
  add_button    | "[aria-label='Add a block']" | 0.5
  puzzle_button | ".box-office button"         | 0.5
}

fn Aim.spot(self, tab: BrowserTab) -> Spot {
  box = tab.bounding_box(css(@target))
  Spot { x: box.x + box.width / 2.0, y: box.y + box.height * @down }
}

// Mint is picked up only if it's needed, since lit ribbons would cover the blocks.
fn ladder_with_everything(first: Aim, second: Aim) -> BrowserTab {
  tab = open_on_a_phone(upright_phone)
  press_each(tab, ["Pinch block 6", "Tuck the gold ticket", "Block 3, left ribbon"])
  if [first, second].any(aim => aim is :lit_ribbon | :end_of_ribbon) {
    press_each(tab, ["Tuck the mint ticket"])
  }

  tab
}

fn last_screen(tab: BrowserTab) -> Text {
  wait(3s)
  screen = tab.screen()
  tab.close()
  screen
}

test "two taps that overlap do what they would one after the other" {
  set_time_limit(120s)
  (held, quick) = each(
    (Aim.tip_button, Aim.peg),
    (Aim.tip_button, Aim.ticket),
    (Aim.add_button, Aim.end_of_ribbon),
    (Aim.lit_ribbon, Aim.peg),
    (Aim.ticket, Aim.lower_block),
    (Aim.top_block, Aim.top_block),
  )

  apart = ladder_with_everything(held, quick)
  (held_spot, quick_spot) = (held.spot(apart), quick.spot(apart))
  tap_at(apart, quick_spot)
  wait(between_presses)
  tap_at(apart, held_spot)
  expected = last_screen(apart)

  tab = ladder_with_everything(held, quick)
  touch(tab, held_spot)
  tap_at(tab, quick_spot, finger: 2)
  wait(between_presses)
  tab.finger_up()
  expect last_screen(tab) == expected
}

test "a tap still counts if another finger's move shifts the button from under it" {
  set_time_limit(120s)
  tab = open_on_a_phone(upright_phone)
  open_puzzle(tab, "Half and Half")
  press_each(tab, ["Add a block", "Pinch block 4", "Tip the top"])
  tab.finger_down("Tip the top", 15, 20)
  tap_at(tab, center_of(tab, "Remove a block"), finger: 2)
  expect headline(tab) == "Solved in 4"
  tab.finger_up()
  wait(1s)
  expect paintings(tab)[0] == "ringmaster"
}

// Each case has what should be so afterward: the pegs, where gold and mint are, and the length.
test "a double tap does the same with a finger resting as it does alone" {
  set_time_limit(120s)
  (gold, mint) = ("Front of block 3, left ribbon", "Front of block 3, right ribbon")
  pocket = "In your pocket"
  (aim, expected) = each(
    (Aim.lit_ribbon, "6; {gold}; {mint}; 6 blocks"),
    (Aim.end_of_ribbon, "6; {gold}; {mint}; 6 blocks"),
    (Aim.ticket, "3 6; {pocket}; {pocket}; 6 blocks"),
    (Aim.lower_block, "6; {gold}; {pocket}; 6 blocks"),
    (Aim.add_button, "6; {gold}; {pocket}; 8 blocks"),
    (Aim.puzzle_button, "6; {gold}; {pocket}; 6 blocks"),
  )

  tab = ladder_with_everything(aim, aim)
  spot = aim.spot(tab)
  if each(false, true) { touch(tab, center_of(tab, css("h1")), finger: 2) }
  tap_at(tab, spot)
  wait(100ms)
  tap_at(tab, spot)
  wait(1s)
  tickets = whereabouts(tab)
  expect "{pegs(tab)}; {tickets[0]}; {tickets[2]}; {length(tab)}" == expected
  expect (tab.count(css("dialog")) == 1) == (aim == :puzzle_button)
}

test "one finger can choose an outfit while another holds the top block" {
  set_time_limit(120s)
  tab = take_a_seat(has_touch_screen: true)
  grip = drag_top(tab, 60.0, pointer: :finger(1))
  tab.finger_down("Harlequin", 20, 20, finger: 2)
  tab.finger_up(finger: 2)
  expect next_outfit(tab) == "Harlequin" and has_opening_outfits(tab)
  grip.let_go()
  wait(1s)
  expect headline(tab) == "Presenting the Ringmaster" and outfits(tab) == "ringmaster harlequin"
}

test "a finger that slides off an outfit, or scrolls from one, doesn't choose it" {
  set_time_limit(120s)
  tab = take_a_seat(has_touch_screen: true)
  grip = drag_top(tab, 60.0, pointer: :finger(1))
  for (x, y) in [(-40.0, 20.0), (120.0, 20.0), (20.0, -40.0), (20.0, 140.0)] {
    tab.finger_down("Harlequin", 20, 20, finger: 2)
    tab.finger_move("Harlequin", x, y, finger: 2)
    tab.finger_up(finger: 2)
  }

  grip.let_go()
  tab.resize(360, 700)
  tab.finger_down("Harlequin", 20, 10)
  tab.finger_move("Harlequin", 20, -50)
  tab.finger_up()
  wait(1s)
  expect has_opening_outfits(tab) and wardrobe_note(tab) == ""
  tab.tap("Harlequin")
  expect outfits(tab) == "ringmaster harlequin"
}

test "one finger can pinch while another drags, and an interrupted drag lets go" {
  set_time_limit(120s)
  tab = take_a_seat(has_touch_screen: true)
  grip = grab_top(tab, pointer: :finger(1))
  tab.finger_down(block_number(5), 50, 50, finger: 2)
  tab.finger_up(finger: 2)
  grip.turn(120.0)
  wait(2s)
  expect headline(tab) == "Quick change!"
  tab.cancel_touch()
  wait(2s)
  expect headline(tab) == "Holding 1 wave"
}
