// What someone in the audience can see, read back from the page for the page tests.
import test_tabs { BoundingBox, BrowserTab, css, open_blank_tab, wait }

// Sound needs Chromium, and tests there pay for every frame. So the page is muted, and gets fewer
// frames than usual.
pub fn take_a_seat(has_touch_screen: Bool = false) -> BrowserTab {
  tab = open_blank_tab()
  if has_touch_screen { tab.add_touch_screen() }
  tab.visit("/")
  tab.set_frame_rate(25)
  tab.store(:local, "sound", "false")
  tab
}

// Returns the window's box.
pub fn hold_phone(tab: BrowserTab, width: Int, height: Int) -> BoundingBox {
  tab.resize(width, height)
  wait(500ms)
  BoundingBox { x: 0.0, y: 0.0, width: F64(width), height: F64(height) }
}

// In pixels from the window's top left corner.
pub data Spot { x: F64, y: F64 }

pub fn center_of(tab: BrowserTab, target: Str) -> Spot {
  box = tab.bounding_box(target)
  Spot { x: box.x + box.width / 2.0, y: box.y + box.height / 2.0 }
}

// Puts a finger on a spot, whatever is there.
pub fn touch(tab: BrowserTab, spot: Spot, finger: Int = 1) {
  sheet = css(if tab.count(css("dialog")) > 0 { "dialog" } else { "main" })
  corner = tab.bounding_box(sheet)
  tab.finger_down(sheet, spot.x - corner.x, spot.y - corner.y, finger: finger)
}

pub fn tap_at(tab: BrowserTab, spot: Spot, finger: Int = 1) {
  touch(tab, spot, finger: finger)
  tab.finger_up(finger: finger)
}

pub fn click_at(tab: BrowserTab, spot: Spot) {
  page = tab.bounding_box(css("main"))
  tab.point_at(css("main"), spot.x - page.x, spot.y - page.y)
  tab.pointer_down()
  tab.pointer_up()
}

pub fn headline(tab: BrowserTab) -> Text { tab.texts(css(".headline")).join("") }

pub fn hint(tab: BrowserTab) -> Text { tab.texts(css(".hint")).join("") }

pub fn placement(tab: BrowserTab, number: Int) -> Text {
  tab.attribute(css(".spotlight .block-{number}"), "style") else ""
}

// The painting on each block's front, from the top down.
pub fn paintings(tab: BrowserTab) -> List<Text> {
  List.filled_by(tab.count(css(".spotlight .block")), at => painting(tab, at + 1))
}

fn painting(tab: BrowserTab, number: Int) -> Text {
  style = placement(tab, number)
  is_upright = style.contains("rotateX(0deg)")
  if not is_upright and not style.contains("180deg") { return "falling" }
  face = if is_upright { "first" } else { "second" }
  address = tab.attribute(css(".spotlight .block-{number} .{face} image"), "href") else ""
  address.replace("/art/", "").replace(".svg", "")
}

pub fn whereabouts(tab: BrowserTab) -> List<Text> { tab.texts(css(".whereabouts")) }

// The numbers of the pinched blocks.
pub fn pegs(tab: BrowserTab) -> Text { tab.texts(css(".pegs [aria-pressed=true]")).join(" ") }

// Presses a button that changes the ladder, and waits for the curtain to open.
pub fn change_scene(tab: BrowserTab, button: Str) {
  tab.click(button)
  wait(800ms)
}

pub fn open_puzzle(tab: BrowserTab, title: Str) {
  tab.click("Puzzles")
  change_scene(tab, title)
}

// Presses each button in turn, and lets everything stop after each.
pub fn press_each(tab: BrowserTab, buttons: List<Text>) {
  for button in buttons {
    tab.click(button)
    wait(if button == "Tip the top" { 3s } else { 600ms })
  }
}

pub fn tally(tab: BrowserTab) -> Text { tab.texts(css(".tally")).join("") }

// What the poster asks for that isn't ticked yet.
pub fn unmet(tab: BrowserTab) -> List<Text> { tab.texts(css(".want:not(.met) .wording")) }

// How many stars the stage is showing, which is 0 until a puzzle is solved.
pub fn stars(tab: BrowserTab) -> Int { tab.count(css(".headline .won")) }

pub const concertina_in_nine: List<Text> = [
  "Add a block", "Harlequin", "Tip the top", "Mermaid", "Tuck the rose ticket",
  "Block 2, middle ribbon", "Pinch block 6", "Tip the top", "Pinch block 3", "Tip the top",
]
