import test_tabs { BrowserTab, css, wait }
import ./audience { block_number, headline, placement, take_a_seat, whereabouts }

with test_tabs

test "a click tips the top block, and pinches or frees any other" {
  set_time_limit(120s)
  tab = take_a_seat()
  tab.click(block_number(3))
  tab.click(block_number(1))
  wait(2s)
  expect headline(tab) == "Holding 1 wave"
  tab.click(block_number(3))
  wait(2s)
  expect headline(tab) == "Presenting the Sorceress"
}

test "the top block follows a drag, and falls back if it's dropped early" {
  set_time_limit(120s)
  tab = take_a_seat()
  tab.point_at(block_number(1), 50, 30)
  tab.pointer_down()
  tab.point_at(block_number(1), 50, 80)
  wait(500ms)
  expect placement(tab, 1).contains("rotateX(-60deg)")
  tab.pointer_up()
  wait(1s)
  expect headline(tab) == "Presenting the Ringmaster"
}

test "one finger can pinch while another drags, and an interrupted drag lets go" {
  set_time_limit(120s)
  tab = take_a_seat(has_touch_screen: true)
  tab.finger_down(block_number(1), 50, 30)
  tab.finger_down(block_number(5), 50, 50, finger: 2)
  tab.finger_up(finger: 2)
  tab.finger_move(block_number(1), 50, 130)
  wait(2s)
  expect headline(tab) == "Quick change!"
  tab.cancel_touch()
  wait(2s)
  expect headline(tab) == "Holding 1 wave"
}

test "a drag also tips the ladder back from its second face" {
  set_time_limit(120s)
  tab = take_a_seat()
  tab.click("Tip the top")
  wait(3500ms)
  tab.point_at(block_number(1), 50, 30)
  tab.pointer_down()
  tab.point_at(block_number(1), 50, 130)
  wait(500ms)
  expect placement(tab, 1).contains("rotateX(-60deg)")
  tab.pointer_up()
  wait(2s)
  expect headline(tab) == "Presenting the Ringmaster"
}

test "a nudge doesn't throw back a top block that has landed since it was pressed" {
  set_time_limit(120s)
  tab = take_a_seat()
  tab.click("Tip the top")
  wait(80ms)
  tab.point_at(block_number(1), 50, 40)
  tab.pointer_down()
  wait(2s)
  expect headline(tab) == "Presenting the Sorceress"
  tab.point_at(block_number(1), 50, 50)
  wait(400ms)
  tab.pointer_up()
  wait(2s)
  expect headline(tab) == "Presenting the Sorceress"
}

fn top_degrees(tab: BrowserTab) -> F64 {
  angle = placement(tab, 1).cut_text("rotateX(").1?.cut('d').0.to_float()
  (angle else panic("a block's style has its angle")).abs()
}

test "a drag turns the top block as far as the hand moves, from wherever the block has got to" {
  set_time_limit(120s)
  (until_press, until_drag) = each((0ms, 200ms), (80ms, 360ms), (200ms, 1s), (440ms, 80ms))
  tab = take_a_seat()

  // The axle is the one place that the block covers at every angle.
  (scene, top) = (tab.bounding_box(css(".scene")), tab.bounding_box(block_number(1)))
  (x, y) = (top.x + top.width / 2.0 - scene.x, (top.y + top.height / 2.0 - scene.y).round())
  tab.press("t")
  wait(until_press)
  tab.point_at(css(".scene"), x, y)
  tab.pointer_down()
  wait(until_drag)
  caught = top_degrees(tab)
  tab.point_at(css(".scene"), x, y + 20.0)
  wait(400ms)
  expect (top_degrees(tab) - caught).abs().is_near(24.0, 0.01)
}

test "a real click on a ribbon or a ticket doesn't tip or pinch its block" {
  set_time_limit(120s)
  tab = take_a_seat()
  for place in ["Block 1, right ribbon", "Block 4, middle ribbon"] {
    tab.click("Tuck the mint ticket")
    expect tab.bounding_box(place).width > 24.0  // Measuring also moves the test to Chromium.
    tab.click(place)
    tab.click(css(".spotlight .tucked"))
  }

  wait(200ms)
  expect headline(tab) == "Presenting the Ringmaster"
  expect tab.count(css(".peg")) == 0 and tab.count(css(".tucked")) == 0
}

test "Find takes the top block out of a hand that's holding it" {
  set_time_limit(120s)
  tab = take_a_seat(has_touch_screen: true)
  tab.click("Tuck the gold ticket")
  tab.click("Block 1, left ribbon")
  tab.finger_down(block_number(1), 50, 30)
  tab.finger_move(block_number(1), 50, 130)
  wait(500ms)
  expect placement(tab, 1).contains("rotateX(-120deg)")
  tab.press_in("Find the gold ticket", "enter")
  wait(100ms)
  tab.finger_up()
  wait(1s)
  expect headline(tab) == "Presenting the Ringmaster"
  expect tab.is_enabled("Pull out the gold ticket")
}

test "a finger that trembles on the top block doesn't undo a Find" {
  set_time_limit(120s)
  tab = take_a_seat(has_touch_screen: true)
  tab.click("Tuck the gold ticket")
  tab.click("Block 1, left ribbon")
  tab.finger_down(block_number(1), 50, 30)
  tab.finger_move(block_number(1), 50, 130)
  wait(500ms)
  tab.finger_down("Find the gold ticket", 20, 10, finger: 2)
  tab.finger_up(finger: 2)
  tab.finger_move(block_number(1), 50, 131)
  tab.finger_up()
  wait(2500ms)
  expect whereabouts(tab)[0] == "Front of block 1, left ribbon"
}

// Each case is how far down the block the finger is when Find is pressed, and where it lifts.
test "a Find ends with the ticket in front, whatever a finger that was on the top block does next" {
  set_time_limit(120s)
  (at_find, at_lift) = each((30.0, 30.0), (30.0, 50.0), (80.0, 80.0), (80.0, 60.0), (130.0, 40.0))
  tab = take_a_seat(has_touch_screen: true)
  tab.click("Tuck the gold ticket")
  tab.click("Block 1, left ribbon")
  tab.click("Tip the top")
  wait(2s)
  tab.finger_down(block_number(1), 50, 30)
  tab.finger_move(block_number(1), 50, at_find)
  wait(200ms)
  tab.press_in("Find the gold ticket", "enter")
  if at_lift != at_find { tab.finger_move(block_number(1), 50, at_lift) }
  tab.finger_up()
  wait(3s)
  expect headline(tab) == "Presenting the Ringmaster" and tab.is_enabled("Pull out the gold ticket")
}

test "a new drag can interrupt a Find" {
  set_time_limit(120s)
  tab = take_a_seat(has_touch_screen: true)
  tab.click("Tuck the gold ticket")
  tab.click("Block 1, left ribbon")
  tab.finger_down(block_number(1), 50, 30)
  tab.finger_move(block_number(1), 50, 50)
  wait(200ms)
  tab.press_in("Find the gold ticket", "enter")
  tab.finger_down(block_number(1), 80, 30, finger: 2)
  tab.finger_move(block_number(1), 80, 180, finger: 2)
  tab.finger_up(finger: 2)
  wait(3s)
  expect headline(tab) == "Presenting the Sorceress"
}

test "a click that wobbles still tips the top block" {
  set_time_limit(120s)
  tab = take_a_seat()
  tab.point_at(block_number(1), 50, 30)
  tab.pointer_down()
  tab.point_at(block_number(1), 50, 34)
  tab.pointer_up()
  wait(2500ms)
  expect headline(tab) == "Presenting the Sorceress"
}

test "a right click neither tips nor pinches" {
  tab = take_a_seat()
  tab.right_click(block_number(1))
  tab.right_click(block_number(3))
  wait(500ms)
  expect headline(tab) == "Presenting the Ringmaster" and tab.count(css(".peg")) == 0
}

test "leaving the page in the middle of a drag lets go" {
  set_time_limit(120s)
  tab = take_a_seat()
  tab.point_at(block_number(1), 50, 30)
  tab.pointer_down()
  tab.point_at(block_number(1), 50, 80)
  wait(500ms)
  expect headline(tab) == "Quick change!"
  tab.hide()
  tab.show()
  wait(1s)
  expect headline(tab) == "Presenting the Ringmaster"
}
