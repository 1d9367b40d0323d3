import test_tabs { css, wait }
import ./audience { headline, take_a_seat }

with test_tabs

test "an outfit is painted on the back, and shows only after a tip" {
  tab = take_a_seat()
  tab.click("Mermaid")
  expect headline(tab) == "Presenting the Ringmaster" and tab.is_disabled("Ringmaster")
  expect tab.texts(css(".wardrobe [aria-pressed=true]")) == ["Mermaid"]
  tab.click("Tip the top")
  wait(3s)
  expect headline(tab) == "Presenting the Mermaid" and tab.is_disabled("Mermaid")
  tab.click("Harlequin")
  expect tab.count(css(".spotlight .first image[href='/art/harlequin.svg']")) == 5
  expect tab.count(css(".spotlight .second image[href='/art/mermaid.svg']")) == 5
}
