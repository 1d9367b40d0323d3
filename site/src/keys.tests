import test_tabs { BrowserTab, becomes_true, css, wait }
import ./audience { headline, length, poster_title, take_a_seat, whereabouts }

with test_tabs

test "each key does what the help says" {
  tab = take_a_seat()
  for key in ["a", "a", "r", "t"] { tab.press(key) }
  wait(3s)
  expect length(tab) == "7 blocks" and headline(tab) == "Presenting the Sorceress"
  tab.press("w")
  wait(1800ms)
  expect headline(tab) == "3 waves at once!"
  tab.press("s")
  expect tab.is_checked("Slow motion")
  tab.click("Tuck the gold ticket")
  tab.press("escape")
  expect whereabouts(tab)[0] == "In your pocket"
}

test "M turns the sound back on" {
  tab = take_a_seat()
  tab.press("m")
  expect tab.is_checked("Sound")
}

test "P flips the parade's switch, even while that has the focus, and the help lists it" {
  tab = take_a_seat()
  tab.press("p")
  expect tab.is_checked("Costume parade")
  tab.press_in("Costume parade", "p")
  expect not tab.is_checked("Costume parade")
  tab.click("How is it done?")
  expect tab.has_text(css("dialog .keys"), "Costume parade")
}

test "the help opens and closes" {
  tab = take_a_seat()
  tab.click("How is it done?")
  expect tab.is_visible("Send three waves") and tab.has_text(css("dialog"), "is one move")
  tab.click("Back to the show")
  expect not tab.is_visible("Send three waves")
}

fn hold_key(tab: BrowserTab, key: Str, repeats: Int) {
  tab.key_down(key)
  for _ in 0..repeats { tab.key_repeat(key) }
  tab.key_up(key)
}

test "S turns slow motion on, even if it's held a little too long" {
  tab = take_a_seat()
  hold_key(tab, "s", 1)
  expect tab.is_checked("Slow motion")
}

test "a key that's held goes on adding, removing or tipping" {
  tab = take_a_seat()
  hold_key(tab, "a", 3)
  expect length(tab) == "10 blocks"
  hold_key(tab, "r", 9)
  expect length(tab) == "5 blocks"
  hold_key(tab, "t", 1)
  expect becomes_true(3s, () => headline(tab) == "2 waves at once!")
  wait(3s)
  expect headline(tab) == "Presenting the Ringmaster"
}

test "no key flips a switch as it repeats" {
  set_time_limit(120s)
  tab = take_a_seat()
  switches_on = css("label:has(:checked)")
  for command in commands {
    tab.key_down(command.keys)
    pressed = tab.texts(switches_on)
    tab.key_repeat(command.keys)
    expect tab.texts(switches_on) == pressed
    tab.key_up(command.keys)
  }

  expect tab.texts(switches_on) == ["Costume parade", "Slow motion", "Sound"]
}

// Presses Tab until the control has the focus, and then Enter.
fn key_in(tab: BrowserTab, control: Str) {
  for _ in 0..60 {
    if tab.is_focused(control) { break }
    tab.press("tab")
  }

  expect tab.is_focused(control)
  tab.press("enter")
  wait(if control == "Tip the top" { 3s } else { 800ms })
}

test "a puzzle can be opened, solved and left with Tab and Enter alone" {
  set_time_limit(120s)
  tab = take_a_seat()
  controls: List<Text> = [
    "Puzzles",
    "Now You See It",
    "Harlequin",
    "Tuck the gold ticket",
    "Block 4, middle ribbon",
    "Tip the top",
  ]

  for control in controls { key_in(tab, control) }
  expect headline(tab) == "Solved in 3"
  key_in(tab, "Next puzzle")
  expect poster_title(tab) == "The Borrowed Belt"
  key_in(tab, "Free play")
  expect tab.count(css(".billboard")) == 0 and tab.is_focused("Tip the top")
}
