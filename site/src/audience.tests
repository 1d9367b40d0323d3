// What someone in the audience can see, read back from the page for the page tests.
import test_tabs { BrowserTab, css, open_tab }

// Tests that run in Chromium pay for every frame, so the page gets fewer than usual.
pub fn take_a_seat() -> BrowserTab {
  tab = open_tab("/")
  tab.set_frame_rate(25)
  tab
}

pub fn headline(tab: BrowserTab) -> Text { tab.texts(css(".headline")).join("") }

pub fn hint(tab: BrowserTab) -> Text { tab.texts(css(".hint")).join("") }

pub fn placement(tab: BrowserTab, number: Int) -> Text {
  tab.attribute(css(".spotlight .block-{number}"), "style") else ""
}

// The painting on each block's front, from the top down.
pub fn paintings(tab: BrowserTab) -> List<Text> {
  List.filled_by(tab.count(css(".spotlight .block")), at => painting(tab, at + 1))
}

fn painting(tab: BrowserTab, number: Int) -> Text {
  style = placement(tab, number)
  is_upright = style.contains("rotateX(0deg)")
  if not is_upright and not style.contains("180deg") { return "falling" }
  face = if is_upright { "first" } else { "second" }
  address = tab.attribute(css(".spotlight .block-{number} .{face} image"), "href") else ""
  address.replace("/art/", "").replace(".svg", "")
}
