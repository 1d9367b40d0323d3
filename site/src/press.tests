// What a click or a tap on the ladder lands on.
import test_tabs { BoundingBox, BrowserTab, css, wait }
import ./audience {
  Spot, between_presses, block_number, center_of, click_at, grab_top, headline, open_on_a_phone,
  open_puzzle, pegs, press_each, sideways_phone, take_a_seat, tally, tap_at, upright_phone,
  whereabouts,
}

with test_tabs

test "a click tips the top block, and pinches or frees any other" {
  set_time_limit(120s)
  tab = take_a_seat()
  tab.click(block_number(3))
  tab.click(block_number(1))
  wait(2s)
  expect headline(tab) == "Holding 1 wave"
  tab.click(block_number(3))
  wait(2s)
  expect headline(tab) == "Presenting the Sorceress"
}

test "a right click neither tips nor pinches" {
  tab = take_a_seat()
  tab.right_click(block_number(1))
  tab.right_click(block_number(3))
  wait(500ms)
  expect headline(tab) == "Presenting the Ringmaster" and tab.count(css(".peg")) == 0
}

test "a real click on a ribbon or a ticket doesn't tip or pinch its block" {
  set_time_limit(120s)
  tab = take_a_seat()
  for place in ["Block 1, right ribbon", "Block 4, middle ribbon"] {
    tab.click("Tuck the mint ticket")
    expect tab.bounding_box(place).width > 24.0  // Measuring also moves the test to Chromium.
    tab.click(place)
    tab.click(css(".spotlight .tucked"))
  }

  wait(200ms)
  expect headline(tab) == "Presenting the Ringmaster"
  expect tab.count(css(".peg")) == 0 and tab.count(css(".tucked")) == 0
}

test "a double click on a tucked ticket pulls it out, and then pinches its block" {
  set_time_limit(120s)
  tab = take_a_seat()
  open_puzzle(tab, "The Concertina")
  press_each(tab, ["Tuck the gold ticket", "Block 3, left ribbon"])
  tab.double_click(css(".spotlight .tucked"))
  expect whereabouts(tab)[0] == "In your pocket" and pegs(tab) == "3"
  expect tally(tab) == "Moves 3 Par 9"
}

test "a tap on the middle of the top block tips it, and leaves its ticket" {
  set_time_limit(120s)
  tab = open_on_a_phone(sideways_phone)
  press_each(tab, ["Tuck the gold ticket", "Block 1, left ribbon"])
  tap_at(tab, center_of(tab, block_number(1)))
  wait(3s)
  expect whereabouts(tab)[0] == "Back of block 2, left ribbon"
  expect headline(tab) == "Presenting the Sorceress"
}

test "the top block can be dragged from its middle, beside a ticket" {
  set_time_limit(120s)
  tab = open_on_a_phone(sideways_phone)
  press_each(tab, ["Tuck the gold ticket", "Block 1, right ribbon"])
  grip = grab_top(tab, pointer: :finger(1), spot: center_of(tab, block_number(1)))
  grip.turn(192.0)  // This is a little further than the block can go.
  wait(500ms)
  grip.let_go()
  wait(3s)
  expect whereabouts(tab)[0] == "Back of block 2, right ribbon"
}

test "a tap on a lower block pinches it, and one on its ticket pulls that out" {
  set_time_limit(120s)
  tab = open_on_a_phone(sideways_phone)
  press_each(tab, ["Tuck the gold ticket", "Block 3, left ribbon"])
  tap_at(tab, center_of(tab, block_number(3)))
  wait(between_presses)
  expect pegs(tab) == "3" and whereabouts(tab)[0] == "Front of block 3, left ribbon"
  tap_at(tab, center_of(tab, css(".spotlight .tucked")))
  expect pegs(tab) == "3" and whereabouts(tab)[0] == "In your pocket"
}

test "a tap tips a tall ladder on an upright phone, and counts as a tip" {
  set_time_limit(120s)
  tab = open_on_a_phone(upright_phone)
  open_puzzle(tab, "A Tall Story")
  for _ in 0..3 { tab.click("Add a block") }
  press_each(tab, ["Tuck the gold ticket", "Block 1, right ribbon"])
  tap_at(tab, center_of(tab, block_number(1)))
  wait(4s)
  expect whereabouts(tab)[0] == "Back of block 2, right ribbon"
  expect headline(tab) == "Presenting the Sorceress" and tally(tab) == "Moves 5 Par 11"
}

test "a click on a pinched block's lit ribbon tucks, and one on its peg frees it" {
  set_time_limit(120s)
  tab = take_a_seat()
  press_each(tab, ["Pinch block 3", "Tip the top"])
  wait(3s)  // The sway has to die down too.
  press_each(tab, ["Tuck the gold ticket"])
  click_at(tab, center_of(tab, "Block 3, right ribbon"))
  wait(between_presses)
  expect whereabouts(tab)[0] == "Front of block 3, right ribbon"
  expect pegs(tab) == "3" and headline(tab) == "Holding 1 wave"
  click_at(tab, center_of(tab, css(".spotlight .first .peg")))
  expect pegs(tab) == ""
}

test "on a phone, a tap just beside a lit ribbon tucks the ticket, and doesn't pinch" {
  set_time_limit(120s)
  tab = open_on_a_phone(upright_phone)
  press_each(tab, ["Tuck the gold ticket"])
  tab.finger_down(block_number(4), 15, 30)
  tab.finger_up()
  expect whereabouts(tab)[0] == "Front of block 4, middle ribbon"
}

// What a press leaves behind it.
data Outcome { pegs: Text, gold: Text, mint: Text }

fn outcome(tab: BrowserTab) -> Outcome {
  tickets = whereabouts(tab)
  Outcome { pegs: pegs(tab), gold: tickets[0], mint: tickets[2] }
}

// A place on the screen, and what a press there should leave.
data Zone { box: BoundingBox, outcome: Outcome }

// How far a spot is inside a box. It's negative outside.
fn depth_in(box: BoundingBox, spot: Spot) -> F64 {
  across = min(spot.x - box.x, box.x + box.width - spot.x)
  min(across, min(spot.y - box.y, box.y + box.height - spot.y))
}

// Block 3 gets a peg and the gold ticket, whatever the last press did.
fn dress_block_three(tab: BrowserTab, is_mint_in_hand: Bool) {
  now = outcome(tab)
  if now.mint.starts_with("Front") { tab.click("Pull out the mint ticket") }
  if not now.pegs.contains("3") { tab.click("Pinch block 3") }
  if now.pegs.contains("4") { tab.click("Pinch block 4") }
  if now.gold == "In your pocket" {
    tab.click("Tuck the gold ticket")
    tab.press_in("Block 3, left ribbon", "enter")
  }

  if is_mint_in_hand and outcome(tab).mint != "In your hand" { tab.click("Tuck the mint ticket") }
  wait(between_presses)
}

// What's drawn or lit on blocks 3 and 4, from the front to the back. The ladder has to be square to
// the audience, so that each part fills its box.
fn zones(tab: BrowserTab, is_phone: Bool) -> List<Zone> {
  was = outcome(tab)
  third = tab.bounding_box(css(".spotlight .block-3 .first"))
  fourth = tab.bounding_box(css(".spotlight .block-4 .first"))
  var found: List<Zone> = [
    Zone {
      box: tab.bounding_box(css(".spotlight .first .peg")),
      outcome: Outcome { ..was, pegs: "" },
    },
    Zone {
      box: tab.bounding_box(css(".spotlight .tucked")),
      outcome: Outcome { ..was, gold: "In your pocket" },
    },
  ]

  if was.mint == "In your hand" {
    right_half = BoundingBox { ..third, x: third.x + third.width / 2.0, width: third.width / 2.0 }
    for (ribbon, share) in [("3, right ribbon", right_half), ("4, middle ribbon", fourth)] {
      box = if is_phone { share } else { tab.bounding_box("Block {ribbon}") }
      found.push(Zone { box, outcome: Outcome { ..was, mint: "Front of block {ribbon}" } })
    }
  }

  found.push(Zone { box: third, outcome: Outcome { ..was, pegs: "" } })
  found.push(Zone { box: fourth, outcome: Outcome { ..was, pegs: "3 4" } })
  found
}

// These are just inside and just outside both sides of every zone, and not on any zone's edge.
fn telling_spots(all: [Zone]) -> List<Spot> {
  var spots = List<Spot>()
  for zone in all {
    for side in [zone.box.x, zone.box.x + zone.box.width] {
      for x in [side - 3.0, side + 3.0] {
        spot = Spot { x: x.round(), y: (zone.box.y + zone.box.height / 2.0).round() }
        is_clear = all.all(other => depth_in(other.box, spot).abs() > 1.5)
        if is_clear and not spots.has(spot) { spots.push(spot) }
      }
    }
  }

  spots
}

test "a press anywhere does what's drawn or lit under its center, and nothing beside the ladder" {
  set_time_limit(240s)
  (is_phone, is_mint_in_hand) = (each(true, false), each(false, true))
  tab = if is_phone { open_on_a_phone(sideways_phone) } else { take_a_seat() }
  tab.type("Turn", "0")
  dress_block_three(tab, is_mint_in_hand)
  (dressed, all) = (outcome(tab), zones(tab, is_phone))
  spots = telling_spots(all)
  expect spots.size >= 12
  for spot in spots {
    if is_phone { tap_at(tab, spot) } else { click_at(tab, spot) }
    pressed = all.first_where(zone => depth_in(zone.box, spot) > 0.0)
    expect outcome(tab) == (pressed?.outcome else dressed)
    dress_block_three(tab, is_mint_in_hand)
  }
}

// The peg has depth, so on a ladder that's turned, its box reaches across the ribbon.
test "nothing unseen lies across a pinched block's lit ribbon" {
  set_time_limit(120s)
  tab = take_a_seat()
  press_each(tab, ["Pinch block 3", "Pinch block 5"])
  for ribbon in ["3, right ribbon", "5, right ribbon"] {
    for lower in -3..=3 {
      press_each(tab, ["Tuck the mint ticket"])
      middle = center_of(tab, "Block {ribbon}")
      click_at(tab, Spot { ..middle, y: middle.y + F64(lower) })
      expect pegs(tab) == "3 5" and outcome(tab).mint == "Front of block {ribbon}"
      press_each(tab, ["Pull out the mint ticket"])
    }
  }
}
