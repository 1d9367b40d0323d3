// What fits, and what stays in sight, in windows of each size.
import test_tabs { BoundingBox, BrowserTab, css, wait }
import ./audience {
  WindowSize, between_presses, desk, headline, open_on_a_phone, open_puzzle, resize_window,
  sideways_phone, take_a_seat, tally, upright_phone, wardrobe_note,
}
import ./puzzle { Puzzle }

with test_tabs

fn holds(outer: BoundingBox, inner: BoundingBox) -> Bool {
  outer.x - 0.5 <= inner.x
    and outer.y - 0.5 <= inner.y
    and inner.x + inner.width <= outer.x + outer.width + 0.5
    and inner.y + inner.height <= outer.y + outer.height + 0.5
}

fn box_of(size: WindowSize) -> BoundingBox {
  BoundingBox { x: 0.0, y: 0.0, width: F64(size.0), height: F64(size.1) }
}

// Expects the whole ladder, and any poster, to be on the screen with nothing over them.
fn expect_stage_in_sight(tab: BrowserTab, size: WindowSize) {
  scene = tab.bounding_box(css(".scene"))
  poster = css(".billboard")
  posters: List<BoundingBox> = if tab.count(poster) > 0 { tab.bounding_boxes(poster) } else { [] }
  expect holds(box_of(size), scene) and not tab.overflows_horizontally(css("html"))
  for block in tab.bounding_boxes(css(".spotlight .block")) {
    expect holds(scene, block) and not posters.any(box => box.overlaps(block))
  }

  expect posters.all(box => holds(scene, box))
}

fn press_in_sight(tab: BrowserTab, size: WindowSize, controls: List<Text>) {
  for control in controls {
    tab.focus(control)  // This scrolls to it, if it's out of sight.
    box = tab.bounding_box(control)
    expect holds(box_of(size), box) and box.width > 6.0
    expect_stage_in_sight(tab, size)
    tab.tap(control)
    wait(between_presses)
  }
}

test "the whole ladder fits on the stage, on a phone and on a desk" {
  set_time_limit(120s)
  tab = take_a_seat()
  for key in ["r", "a"] {
    for _ in 0..7 { tab.press(key) }
    for size in [(360, 700), desk] {
      resize_window(tab, size)
      blocks = tab.bounding_boxes(css(".spotlight .block"))
      last = blocks[blocks.size - 1]
      expect blocks[0].y > tab.bounding_box(css(".stage")).y
      expect last.y + last.height < tab.bounding_box(css(".apron")).y
      expect not tab.overflows_horizontally(css("html"))
    }
  }
}

test "on a phone, every move can be made with the whole ladder and the poster in sight" {
  set_time_limit(120s)
  size = each(upright_phone, sideways_phone)
  is_puzzle = each(false, true)
  tab = open_on_a_phone(size)
  if is_puzzle { open_puzzle(tab, "The Grand Finale") }
  for _ in 0..6 { tab.press("a") }
  wait(500ms)
  controls: List<Text> = [
    "Mermaid", "Tuck the mint ticket", "Block 2, middle ribbon", "Pull out the mint ticket",
    "Pinch block 12", "Remove a block", "Add a block", "Pinch block 2", "Tip the top",
  ]

  press_in_sight(tab, size, controls)
  expect headline(tab) == "Holding 1 wave" and (not is_puzzle or tally(tab) == "Moves 14 Par 13")
}

test "on a phone, the opening ladder's controls need no scrolling" {
  set_time_limit(120s)
  size = each(upright_phone, sideways_phone)
  tab = take_a_seat()
  resize_window(tab, size)
  open_puzzle(tab, "Half and Half")
  scene = tab.bounding_box(css(".scene"))
  for box in tab.bounding_boxes(css(":is(.box-office, .apron, .act) button")) {
    expect holds(box_of(size), box)
      and not box.overlaps(scene)
      and min(box.width, box.height) >= 32.0
  }
}

// Expects each part of the poster to be on it, and clear of the others.
fn expect_poster_readable(tab: BrowserTab) {
  poster = tab.bounding_box(css(".billboard"))
  parts = tab.bounding_boxes(css(".billboard :is(h2, .tally, .portrait, .wording)"))
  for at, part in parts {
    expect holds(poster, part) and not parts[..at].any(other => other.overlaps(part))
  }
}

// Each window comes with the height that a poster's picture has to exceed there.
const picture_heights: List<(WindowSize, F64)> = [
  (desk, 190.0), (upright_phone, 190.0), (sideways_phone, 190.0), ((375, 553), 100.0),
  ((360, 640), 100.0), ((800, 600), 100.0), ((740, 360), 100.0), ((667, 375), 100.0),
  ((568, 320), 100.0),
]

test "every poster has room for its picture and its words, from a desk to the smallest phone" {
  set_time_limit(240s)
  tab = take_a_seat()
  for puzzle in Puzzle.all {
    open_puzzle(tab, puzzle.title)
    for (size, picture_height) in picture_heights {
      resize_window(tab, size)
      expect_stage_in_sight(tab, size)
      expect_poster_readable(tab)
      expect tab.bounding_box(css(".billboard .portrait")).height > picture_height
      if puzzle != :grand_finale { continue }
      expect tab.texts(css(".runs .wording"))
        == ["1 and 2 Harlequin", "3 to 5 Mermaid", "6 Harlequin", "7 and 8 Mermaid"]
    }
  }
}

test "on a small phone on its side, the ladder is in sight at each press" {
  set_time_limit(120s)
  is_puzzle = each(false, true)
  size = (568, 320)
  tab = open_on_a_phone(size)
  if is_puzzle { open_puzzle(tab, "The Concertina") }
  press_in_sight(tab, size, ["Mermaid", "Pinch block 4", "Add a block", "Tuck the mint ticket"])
  expect not is_puzzle or tally(tab) == "Moves 3 Par 9"
}

// These have the limits themselves, both sides of each size at which the layout changes, and some
// in between.
const widths = [360, 440, 567, 568, 640, 759, 760, 860, 861, 1100, 1920]
const heights = [320, 400, 479, 480, 520, 521, 553, 660, 780, 1100]

test "in every window within the limits, the fullest posters can be read, with the ladder in sight" {
  set_time_limit(960s)
  tab = take_a_seat(has_touch_screen: true)  // Its buttons are taller, and leave less room.
  open_puzzle(tab, each("The Grand Finale", "A Tall Story"))
  for _ in 0..6 { tab.press("a") }
  for width in widths {
    for height in heights {
      if width < 568 and height < 553 { continue }
      size = (width, height)
      resize_window(tab, size)
      for control in ["Puzzles", "Mermaid"] {
        tab.focus(control)
        expect holds(box_of(size), tab.bounding_box(control))
        expect holds(box_of(size), tab.bounding_box(css(".stage")))
      }

      expect_stage_in_sight(tab, size)
      expect_poster_readable(tab)

      // Any smaller, and one outfit would look much like another.
      expect tab.bounding_boxes(css(".billboard .panel")).all(panel => panel.height >= 20.0)
    }
  }
}

test "the parade's switch is in sight, and its note pushes no control about" {
  set_time_limit(120s)
  size = each(upright_phone, sideways_phone, desk)
  tab = take_a_seat()
  tab.click("Costume parade")
  resize_window(tab, size)
  switches = css("[role=switch]")
  at_rest = tab.bounding_boxes(switches)
  expect at_rest[0].y + at_rest[0].height <= F64(size.1)
  tab.press("t")
  wait(500ms)
  expect wardrobe_note(tab) != "" and tab.bounding_boxes(switches) == at_rest
}

const billboard_sheet: Str = embed "billboard.css"
const box_office_sheet: Str = embed "box_office.css"
const playbill_sheet: Str = embed "playbill.css"
const ticket_booth_sheet: Str = embed "ticket_booth.css"
const trimmings_sheet: Str = embed "trimmings.css"
const wardrobe_sheet: Str = embed "wardrobe.css"

test "the sheets that tighten for a compact window agree on which windows those are" {
  sheets = [
    billboard_sheet,
    box_office_sheet,
    playbill_sheet,
    ticket_booth_sheet,
    trimmings_sheet,
    wardrobe_sheet,
  ]

  for sheet in sheets {
    queries = sheet.lines().filter(line => line.contains("@media") and line.contains("px"))
    expect queries == ["@media (max-width: 860px), (max-height: 520px) \{"]
  }
}
