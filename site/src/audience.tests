// What someone in the audience can see, read back from the page for the page tests.
import test_tabs { BoundingBox, BrowserTab, css, open_blank_tab, wait }
import ./outfit { Outfit }

// Sound needs Chromium, and tests there pay for every frame. So the page is muted, and gets fewer
// frames than usual.
pub fn take_a_seat(has_touch_screen: Bool = false) -> BrowserTab {
  tab = open_blank_tab()
  if has_touch_screen { tab.add_touch_screen() }
  tab.visit("/")
  tab.set_frame_rate(25)
  tab.store(:local, "sound", "false")
  tab
}

// A window's width and height, in pixels.
pub type WindowSize = (Int, Int)

pub const upright_phone: WindowSize = (390, 800)
pub const sideways_phone: WindowSize = (844, 390)
pub const desk: WindowSize = (1280, 800)

// Waits for the ladder to grow or shrink to fit.
pub fn resize_window(tab: BrowserTab, size: WindowSize) {
  tab.resize(size.0, size.1)
  wait(500ms)
}

pub fn open_on_a_phone(size: WindowSize) -> BrowserTab {
  tab = take_a_seat(has_touch_screen: true)
  resize_window(tab, size)
  tab
}

// In pixels from the window's top left corner.
pub data Spot { x: F64, y: F64 }

pub fn center(box: BoundingBox) -> Spot {
  Spot { x: box.x + box.width / 2.0, y: box.y + box.height / 2.0 }
}

pub fn center_of(tab: BrowserTab, target: Str) -> Spot { center(tab.bounding_box(target)) }

// The target for a block on stage. The top block is number 1.
pub fn block_number(number: Int) -> Text { css(".spotlight .block-{number}") }

// Puts a finger on a spot, whatever is there.
pub fn touch(tab: BrowserTab, spot: Spot, finger: Int = 1) {
  sheet = css(if tab.count(css("dialog")) > 0 { "dialog" } else { "main" })
  corner = tab.bounding_box(sheet)
  tab.finger_down(sheet, spot.x - corner.x, spot.y - corner.y, finger: finger)
}

pub fn tap_at(tab: BrowserTab, spot: Spot, finger: Int = 1) {
  touch(tab, spot, finger: finger)
  tab.finger_up(finger: finger)
}

pub fn click_at(tab: BrowserTab, spot: Spot) {
  page = tab.bounding_box(css("main"))
  tab.point_at(css("main"), spot.x - page.x, spot.y - page.y)
  tab.pointer_down()
  tab.pointer_up()
}

pub type Pointer = mouse | finger(Int)

// A pointer that's down on the top block, and where it came down.
pub data Grip { tab: BrowserTab, pointer: Pointer, start: Spot }

// With no spot, this takes hold above and to the left of the block's center.
pub fn grab_top(tab: BrowserTab, pointer: Pointer = :mouse, spot: Spot? = none) -> Grip {
  box = tab.bounding_box(block_number(1))
  aim = spot else Spot { x: box.x + 50.0, y: box.y + 30.0 }
  start = Spot { x: aim.x.round(), y: aim.y.round() }  // Whole pixels make the angles exact.
  (x, y) = (start.x - box.x, start.y - box.y)
  match pointer {
    :finger(finger) => tab.finger_down(block_number(1), x, y, finger: finger)
    :mouse => {
      tab.point_at(block_number(1), x, y)
      tab.pointer_down()
    }
  }

  Grip { tab, pointer, start }
}

// Moves to this many pixels below where it came down.
pub fn Grip.slide(self, pixels: F64) {
  page = @tab.bounding_box(css("main"))
  (x, y) = (@start.x - page.x, @start.y + pixels - page.y)
  match @pointer {
    :finger(finger) => @tab.finger_move(css("main"), x, y, finger: finger)
    :mouse => @tab.point_at(css("main"), x, y)
  }
}

// Moves down to where the block should be this far over, or up if that's negative. A half turn
// takes 150 pixels.
pub fn Grip.turn(self, degrees: F64) { @slide(degrees * 150.0 / 180.0) }

pub fn Grip.let_go(self) {
  match @pointer {
    :finger(finger) => @tab.finger_up(finger: finger)
    :mouse => @tab.pointer_up()
  }
}

// Drags the top block this far over, waits for it to catch up, and keeps hold of it.
pub fn drag_top(tab: BrowserTab, degrees: F64, pointer: Pointer = :mouse) -> Grip {
  grip = grab_top(tab, pointer: pointer)
  grip.turn(degrees)
  wait(500ms)
  grip
}

pub fn headline(tab: BrowserTab) -> Text { tab.texts(css(".headline")).join("") }

pub fn hint(tab: BrowserTab) -> Text { tab.texts(css(".hint")).join("") }

pub fn placement(tab: BrowserTab, number: Int) -> Text {
  tab.attribute(block_number(number), "style") else ""
}

// How many blocks are drawn on stage.
pub fn block_count(tab: BrowserTab) -> Int { tab.count(css(".spotlight .block")) }

// What the controls say of that, as in "6 blocks".
pub fn length(tab: BrowserTab) -> Text { tab.texts(css(".length")).join("") }

// The painting on each block's front, from the top down.
pub fn paintings(tab: BrowserTab) -> List<Text> {
  List.filled_by(block_count(tab), at => painting(tab, at + 1))
}

fn painting(tab: BrowserTab, number: Int) -> Text {
  style = placement(tab, number)
  is_upright = style.contains("rotateX(0deg)")
  if not is_upright and not style.contains("180deg") { return "falling" }
  face = if is_upright { "first" } else { "second" }
  art_in(tab, ".spotlight .block-{number} .{face}")
}

// The name of the painting inside an element, such as "mermaid" or "props-first".
pub fn art_in(tab: BrowserTab, selector: Str) -> Text {
  address = tab.attribute(css("{selector} image"), "href") else ""
  address.replace("/art/", "").replace(".svg", "")
}

pub fn whereabouts(tab: BrowserTab) -> List<Text> { tab.texts(css(".whereabouts")) }

// The numbers of the pinched blocks.
pub fn pegs(tab: BrowserTab) -> Text { tab.texts(css(".pegs [aria-pressed=true]")).join(" ") }

// The words under the outfit that the wardrobe marks as next.
pub fn next_outfit(tab: BrowserTab) -> Text {
  tab.texts(css(".wardrobe [aria-pressed=true]")).join(" ")
}

// What the wardrobe says of an outfit that's waiting for rest.
pub fn wardrobe_note(tab: BrowserTab) -> Text { tab.texts(css(".waiting")).join(" ") }

// Every outfit that's on some block, on stage or in the mirror: the first faces, then the second.
pub fn outfits(tab: BrowserTab) -> Text {
  var found = List<Text>()
  for face in ["first", "second"] {
    for painted in Outfit.all {
      if tab.count(css(".{face} [href='/art/{painted.name}.svg']")) > 0 { found.push(painted.name) }
    }
  }

  found.join(" ")
}

pub fn has_opening_outfits(tab: BrowserTab) -> Bool { outfits(tab) == "ringmaster sorceress" }

// Expects the ladder to be at rest in one outfit, with the other marked as next and on the back,
// which is the side that the mirror shows.
pub fn expect_bill(tab: BrowserTab, on_stage: Outfit, next: Outfit) {
  expect headline(tab) == "Presenting the {on_stage.title}" and tab.is_disabled(on_stage.title)
  expect next_outfit(tab) == next.title and wardrobe_note(tab) == ""
  for painted in [on_stage, next] {
    expect tab.count(css(".mirror [href='/art/{painted.name}.svg']")) == 5
  }
}

pub fn is_curtain_closed(tab: BrowserTab) -> Bool { tab.count(css(".stage.closed")) == 1 }

// Presses a button that changes the ladder, and waits for the curtain to open.
pub fn change_scene(tab: BrowserTab, button: Str) {
  tab.click(button)
  wait(800ms)
}

pub fn open_puzzle(tab: BrowserTab, title: Str) {
  tab.click("Puzzles")
  change_scene(tab, title)
}

// For half a second after a press, another in the same place can be ignored as the rest of a double
// click or tap. Presses that are this far apart are each taken by themselves.
pub const between_presses = 600ms

// Presses each button in turn, and lets a tip's wave run out before the next.
pub fn press_each(tab: BrowserTab, buttons: List<Text>) {
  for button in buttons {
    tab.click(button)
    wait(if button == "Tip the top" { 3s } else { between_presses })
  }
}

pub fn hold_a_wave(tab: BrowserTab, number: Int) {
  tab.click("Pinch block {number}")
  tab.click("Tip the top")
  wait(1500ms)
  expect headline(tab) == "Holding 1 wave"
}

pub fn poster_title(tab: BrowserTab) -> Text { tab.texts(css(".billboard h2")).join("") }

pub fn tally(tab: BrowserTab) -> Text { tab.texts(css(".tally")).join("") }

// What the poster asks for that isn't ticked yet.
pub fn unmet(tab: BrowserTab) -> List<Text> { tab.texts(css(".want:not(.met) .wording")) }

// How many stars the stage is showing, which is 0 until a puzzle is solved.
pub fn stars(tab: BrowserTab) -> Int { tab.count(css(".headline .won")) }

pub const concertina_in_nine: List<Text> = [
  "Add a block", "Harlequin", "Tip the top", "Mermaid", "Tuck the rose ticket",
  "Block 2, middle ribbon", "Pinch block 6", "Tip the top", "Pinch block 3", "Tip the top",
]
