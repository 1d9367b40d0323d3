import test_tabs { BoundingBox, BrowserTab, becomes_true, css, wait }
import ./audience {
  center_of, headline, hold_phone, paintings, pegs, press_each, take_a_seat, tap_at, touch,
  whereabouts,
}

with test_tabs

test "one finger can tip the top while another pinches a block" {
  set_time_limit(120s)
  tab = take_a_seat(has_touch_screen: true)
  tab.finger_down(css(".spotlight .block-4"), 50, 30)
  tab.finger_down("Tip the top", 20, 20, finger: 2)
  tab.finger_up(finger: 2)
  wait(2s)
  expect headline(tab) == "Holding 1 wave"
}

// What another finger does during a tap.
type Company = absent | stays_down | lands_later | lifts_sooner

// Where a control was, and what the page showed after a tap on it.
data Tap { box: BoundingBox, screen: Text }

// Taps the middle of the box, and lets any waves run out.
fn tap_in(tab: BrowserTab, box: BoundingBox, company: Company) -> Tap {
  is_dialog_open = tab.count(css("dialog")) > 0
  (sheet, heading) = if is_dialog_open {
    (css("dialog"), css("dialog h2"))
  } else {
    (css("main"), css("h1"))
  }

  corner = tab.bounding_box(sheet)
  if company is :stays_down | :lifts_sooner { tab.finger_down(heading, 5, 5, finger: 2) }
  tab.finger_down(sheet, box.x - corner.x + box.width / 2.0, box.y - corner.y + box.height / 2.0)
  if company == :lands_later { tab.finger_down(heading, 5, 5, finger: 2) }
  if company == :lifts_sooner { tab.finger_up(finger: 2) }
  tab.finger_up()
  if company is :stays_down | :lands_later { tab.finger_up(finger: 2) }
  wait(600ms)  // Any sooner, and the next tap could be dropped as half of a double tap.
  expect becomes_true(8s, () => not headline(tab).ends_with("!") and tab.count(css(".closed")) == 0)
  Tap { box, screen: tab.screen() }
}

// Taps each control that the page opens with, whatever they are, and then those that come and go.
// The list of puzzles would cover the others, so it's among the later ones.
fn tour_with_one_finger() -> List<Tap> {
  tab = take_a_seat(has_touch_screen: true)
  var taps = List<Tap>()
  controls = css("button:not(.vacancy, .box-office *), [role=switch]")
  for at in 0..tab.count(controls) {
    taps.push(tap_in(tab, tab.bounding_boxes(controls)[at], :absent))
  }

  later: List<Text> = [
    "Back to the show", "Block 1, left ribbon", css(".spotlight .tucked"), "Puzzles", "Low Tide",
    "Remove a block", "Start again", "Free play",
  ]

  for control in later { taps.push(tap_in(tab, tab.bounding_box(control), :absent)) }

  tab.close()
  taps
}

test "every control answers a tap in the same way, whatever another finger is doing" {
  set_time_limit(240s)
  taps = tour_with_one_finger()
  tab = take_a_seat(has_touch_screen: true)
  company = each(Company.stays_down, Company.lands_later, Company.lifts_sooner)
  for tap in taps { expect tap_in(tab, tap.box, company).screen == tap.screen }
}

test "two fingers that zoom the page press neither of the buttons under them" {
  set_time_limit(120s)
  tab = take_a_seat(has_touch_screen: true)
  tab.finger_down("Pinch block 2", 14, 14)
  tab.finger_down("Mermaid", 30, 10, finger: 2)
  opening = tab.screen()
  tab.finger_move("Mermaid", 30, 80, finger: 2)
  tab.finger_up(finger: 2)
  tab.finger_up()
  expect tab.screen() == opening
}

fn upright_phone() -> BrowserTab {
  tab = take_a_seat(has_touch_screen: true)
  _ = hold_phone(tab, 390, 800)
  tab
}

test "a tap on a button still counts if another finger takes a peg off meanwhile (taps case 6)" {
  set_time_limit(120s)
  tab = upright_phone()
  press_each(tab, ["Pinch block 4"])
  touch(tab, center_of(tab, "Tip the top"))
  tap_at(tab, center_of(tab, css(".spotlight .first .peg")), finger: 2)
  tab.finger_up()
  wait(3s)
  expect pegs(tab) == "" and paintings(tab).join(" ") == "sorceress ".repeat(5) + "props-second"
}

test "a double tap on a lit ribbon leaves the ticket tucked, with a finger resting (taps case 6)" {
  set_time_limit(120s)
  tab = upright_phone()
  press_each(tab, ["Tuck the gold ticket"])
  ribbon = center_of(tab, "Block 1, left ribbon")
  touch(tab, center_of(tab, css("h1")), finger: 2)
  tap_at(tab, ribbon)
  wait(100ms)
  tap_at(tab, ribbon)
  wait(3s)
  expect whereabouts(tab)[0] == "Front of block 1, left ribbon"
  expect headline(tab) == "Presenting the Ringmaster"
}
