import test_tabs { css, wait }
import ./audience { headline, take_a_seat }

with test_tabs

test "one finger can tip the top while another pinches a block" {
  set_time_limit(120s)
  tab = take_a_seat(has_touch_screen: true)
  tab.finger_down(css(".spotlight .block-4"), 50, 30)
  tab.finger_down("Tip the top", 20, 20, finger: 2)
  tab.finger_up(finger: 2)
  wait(2s)
  expect headline(tab) == "Holding 1 wave"
}
