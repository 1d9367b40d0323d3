import test_tabs { css, wait }
import ./audience { take_a_seat }

with test_tabs

test "the drawing shows the fold at a pinch, and the blocks lifted below it" {
  tab = take_a_seat()
  tab.click("Pinch block 3")
  tab.click("Tip the top")
  wait(2s)
  expect tab.attribute(css(".profile-2"), "transform") == "translate(0 103) rotate(180)"
  expect tab.attribute(css(".profile-3"), "transform") == "translate(-9 103) rotate(0)"
  expect tab.attribute(css(".profile-6"), "transform") == "translate(-9 412) rotate(0)"
  expect tab.count(css(".pinch")) == 1 and tab.count(css(".profile-3 .pinch")) == 1
  expect tab.texts(css(".side-view text")) == ["1", "2–3", "4", "5", "6"]
}

test "the drawing follows a ticket from one block to the next" {
  tab = take_a_seat()
  tab.click("Tuck the rose ticket")
  tab.click("Block 3, left ribbon")
  expect tab.attribute(css(".profile-3 .rose"), "d") == "M-7-18v36"
  tab.click("Tip the top")
  wait(3s)
  expect tab.count(css(".profile-3 .rose")) == 0 and tab.count(css(".profile-4 .rose")) == 1
}
