// Drags of the top block.
import test_tabs { BrowserTab, wait }
import ./audience {
  block_number, center_of, drag_top, grab_top, headline, open_puzzle, placement, take_a_seat, tally,
  whereabouts,
}

with test_tabs

fn top_degrees(tab: BrowserTab) -> F64 {
  angle = placement(tab, 1).cut_text("rotateX(").1?.cut('d').0.to_float()
  (angle else panic("a block's style has its angle")).abs()
}

test "the top block follows a drag, and falls back if it's dropped early" {
  set_time_limit(120s)
  tab = take_a_seat()
  grip = drag_top(tab, 60.0)
  expect placement(tab, 1).contains("rotateX(-60deg)")
  grip.let_go()
  wait(1s)
  expect headline(tab) == "Presenting the Ringmaster"
}

test "a drag upward turns the top block too, and tips it if it's let go past half way" {
  set_time_limit(120s)
  tab = take_a_seat()
  for (degrees, outfit) in [(60.0, "Ringmaster"), (96.0, "Sorceress")] {
    grip = grab_top(tab, spot: center_of(tab, block_number(1)))
    grip.turn(-degrees)
    wait(500ms)
    expect top_degrees(tab).is_near(degrees, 0.01)
    grip.let_go()
    wait(3s)
    expect headline(tab) == "Presenting the {outfit}"
  }
}

test "a tip during a drag is ignored, and isn't counted" {
  set_time_limit(120s)
  tab = take_a_seat()
  open_puzzle(tab, "The Concertina")
  grip = drag_top(tab, 60.0)
  for key in ["t", "w"] { tab.press(key) }
  grip.let_go()
  wait(5s)
  expect headline(tab) == "Presenting the Ringmaster" and tally(tab) == "Moves 0 Par 9"
}

test "a drag also tips the ladder back from its second face" {
  set_time_limit(120s)
  tab = take_a_seat()
  tab.click("Tip the top")
  wait(3500ms)
  grip = drag_top(tab, 120.0)
  expect placement(tab, 1).contains("rotateX(-60deg)")
  grip.let_go()
  wait(2s)
  expect headline(tab) == "Presenting the Ringmaster"
}

test "a nudge doesn't throw back a top block that has landed since it was pressed" {
  set_time_limit(120s)
  tab = take_a_seat()
  tab.click("Tip the top")
  wait(80ms)
  grip = grab_top(tab)
  wait(2s)
  expect headline(tab) == "Presenting the Sorceress"
  grip.turn(12.0)
  wait(400ms)
  grip.let_go()
  wait(2s)
  expect headline(tab) == "Presenting the Sorceress"
}

test "a drag turns the top block as far as the hand moves, from wherever the block has got to" {
  set_time_limit(120s)
  (until_press, until_drag) = each((0ms, 200ms), (80ms, 360ms), (200ms, 1s), (440ms, 80ms))
  tab = take_a_seat()

  // The axle is the one place that the block covers at every angle.
  axle = center_of(tab, block_number(1))
  tab.press("t")
  wait(until_press)
  grip = grab_top(tab, spot: axle)
  wait(until_drag)
  caught = top_degrees(tab)
  grip.turn(24.0)
  wait(400ms)
  expect (top_degrees(tab) - caught).abs().is_near(24.0, 0.01)
}

test "Find takes the top block out of a hand that's holding it" {
  set_time_limit(120s)
  tab = take_a_seat(has_touch_screen: true)
  tab.click("Tuck the gold ticket")
  tab.click("Block 1, left ribbon")
  grip = drag_top(tab, 120.0, pointer: :finger(1))
  expect placement(tab, 1).contains("rotateX(-120deg)")
  tab.press_in("Find the gold ticket", "enter")
  wait(100ms)
  grip.let_go()
  wait(1s)
  expect headline(tab) == "Presenting the Ringmaster"
  expect tab.is_enabled("Pull out the gold ticket")
}

test "a finger that trembles on the top block doesn't undo a Find" {
  set_time_limit(120s)
  tab = take_a_seat(has_touch_screen: true)
  tab.click("Tuck the gold ticket")
  tab.click("Block 1, left ribbon")
  grip = drag_top(tab, 120.0, pointer: :finger(1))
  tab.finger_down("Find the gold ticket", 20, 10, finger: 2)
  tab.finger_up(finger: 2)
  grip.turn(121.0)
  grip.let_go()
  wait(2500ms)
  expect whereabouts(tab)[0] == "Front of block 1, left ribbon"
}

// Each case is how many degrees the finger has dragged when Find is pressed, and when it lifts.
test "a Find ends with the ticket in front, whatever a finger that was on the top block does next" {
  set_time_limit(120s)
  (at_find, at_lift) = each((0.0, 0.0), (0.0, 24.0), (60.0, 60.0), (60.0, 36.0), (120.0, 12.0))
  tab = take_a_seat(has_touch_screen: true)
  tab.click("Tuck the gold ticket")
  tab.click("Block 1, left ribbon")
  tab.click("Tip the top")
  wait(2s)
  grip = grab_top(tab, pointer: :finger(1))
  grip.turn(at_find)
  wait(200ms)
  tab.press_in("Find the gold ticket", "enter")
  if at_lift != at_find { grip.turn(at_lift) }
  grip.let_go()
  wait(3s)
  expect headline(tab) == "Presenting the Ringmaster" and tab.is_enabled("Pull out the gold ticket")
}

test "a new drag can interrupt a Find" {
  set_time_limit(120s)
  tab = take_a_seat(has_touch_screen: true)
  tab.click("Tuck the gold ticket")
  tab.click("Block 1, left ribbon")
  grab_top(tab, pointer: :finger(1)).turn(24.0)
  wait(200ms)
  tab.press_in("Find the gold ticket", "enter")
  second = grab_top(tab, pointer: :finger(2), spot: center_of(tab, block_number(1)))
  second.turn(180.0)
  second.let_go()
  wait(3s)
  expect headline(tab) == "Presenting the Sorceress"
}

test "a click that wobbles still tips the top block" {
  set_time_limit(120s)
  tab = take_a_seat()
  grip = grab_top(tab)
  grip.slide(4.0)
  grip.let_go()
  wait(2500ms)
  expect headline(tab) == "Presenting the Sorceress"
}

test "leaving the page in the middle of a drag lets go" {
  set_time_limit(120s)
  tab = take_a_seat()
  _ = drag_top(tab, 60.0)
  expect headline(tab) == "Quick change!"
  tab.hide()
  tab.show()
  wait(1s)
  expect headline(tab) == "Presenting the Ringmaster"
}
