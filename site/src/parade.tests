// The costume parade: on a bare ladder, on the toy, and on the page.
import test_tabs { BrowserTab, wait }
import ./audience {
  change_scene, drag_top, expect_bill, has_opening_outfits, headline, hold_a_wave, next_outfit,
  open_puzzle, press_each, take_a_seat, tally, wardrobe_note, whereabouts,
}
import ./block { half_turn }
import ./ladder { Length }
import ./player { Play, play, tumble }
import ./ribbon { Ribbon }
import ./toy { Toy }

// The proof would say nothing if no tip were ever counted.
test "five whole waves are five tips that the proof is about, and a fall back is none" {
  var ladder = Ladder(5), moves = List<Move>()
  expect ladder.apply(:switch_parade)
  for _ in 0..5 {
    moves.extend([:topple(0), :swing(0, 600), :turn_top_back, :swing(0, 600)])
    for at in 0..5 { moves.extend([:topple(at), :swing(at, half_turn)]) }
  }

  names = outfits_brought_on(ladder, moves).map(outfit => outfit.name)
  expect names.join(" ") == "sorceress harlequin mermaid ringmaster sorceress"
}

fn send_a_wave(edit ladder: Ladder) {
  for at in 0..ladder.blocks.size { tumble(edit ladder, at) }
}

// Lets the waves on a ladder of five run out.
fn run_out(edit ladder: Ladder) {
  while not ladder.is_at_rest() {
    for at in 0..5 {
      if at > 0 { _ = ladder.apply(:topple(at)) }
      _ = ladder.apply(:swing(at, half_turn))
    }
  }
}

// What's painted on the front, and then on the back.
fn sides(ladder: Ladder) -> Text {
  [ladder.top_face, ladder.top_face.other()]
    .map(face => ladder.paintwork.outfit(face).name)
    .join(" ")
}

fn parading() -> Ladder {
  var ladder = Ladder(5)
  expect ladder.apply(:switch_parade)
  ladder
}

test "the parade's next is marked as a tip sets off, and painted only when its wave has run out" {
  var ladder = parading()
  expect ladder.apply(:topple(0)) and ladder.next_outfit() == :harlequin
  expect ladder.apply(:swing(0, half_turn)) and ladder.next_outfit() == :harlequin
  for at in 1..4 { tumble(edit ladder, at) }
  expect ladder.apply(:topple(4)) and ladder.apply(:swing(4, 1799))
  expect sides(ladder) == "sorceress ringmaster"
  expect ladder.apply(:swing(4, 1)) and sides(ladder) == "sorceress harlequin"
  expect ladder.outfit_to_paint() is none and ladder.move_count == 1
}

test "a top block that falls back leaves the parade, and a choice, just as they were" {
  var ladder = parading()
  expect ladder.apply(:choose(each(:sorceress, :harlequin, :mermaid)))
  earlier = copy ladder
  expect ladder.apply(:topple(0)) and ladder.apply(:swing(0, 1799))
  expect ladder.apply(:turn_top_back) and ladder.next_outfit() == earlier.next_outfit()
  expect ladder.apply(:swing(0, half_turn)) and ladder == earlier
}

test "switching on replaces a choice, whether it's painted or waiting" {
  var ladder = Ladder(5)
  tumble(edit ladder, 0)
  expect ladder.apply(:choose(:mermaid))
  if each(false, true) { run_out(edit ladder) }
  expect ladder.apply(:switch_parade) and ladder.next_outfit() == :harlequin
  run_out(edit ladder)
  expect sides(ladder) == "sorceress harlequin"
}

test "switching on replaces a choice even if the top block then falls back" {
  var ladder = Ladder(5)
  expect ladder.apply(:choose(:mermaid)) and ladder.apply(:topple(0)) and ladder.apply(:swing(0, 9))
  expect ladder.apply(:switch_parade) and ladder.apply(:turn_top_back)
  run_out(edit ladder)
  expect sides(ladder) == "ringmaster sorceress"
}

test "a choice in mid-wave takes the parade's place, and the parade goes on from it" {
  var ladder = parading()
  expect ladder.apply(:topple(0)) and ladder.apply(:swing(0, each(900, half_turn)))
  expect ladder.apply(:choose(:ringmaster)) and ladder.next_outfit() == :ringmaster
  run_out(edit ladder)
  expect sides(ladder) == "sorceress ringmaster"
  expect ladder.apply(:choose(:mermaid))
  send_a_wave(edit ladder)
  expect sides(ladder) == "mermaid ringmaster"
}

test "the parade goes on from the outfit on stage after two waves at once, or a dropped choice" {
  var ladder = parading()
  expect ladder.apply(:choose(:mermaid))
  tumble(edit ladder, 0)
  if each(false, true) { expect ladder.apply(:choose(:ringmaster)) }
  for at in [1, 0] { tumble(edit ladder, at) }
  run_out(edit ladder)
  expect sides(ladder) == "ringmaster sorceress"
}

test "switching off in mid-wave forgets the parade's next, but not a choice" {
  (is_chosen, painted) = each((false, "sorceress ringmaster"), (true, "sorceress mermaid"))
  var ladder = parading()
  tumble(edit ladder, 0)
  if is_chosen { expect ladder.apply(:choose(:mermaid)) }
  expect ladder.apply(:switch_parade)
  marked = ladder.next_outfit()
  run_out(edit ladder)
  expect sides(ladder) == painted and ladder.next_outfit() == marked
}

fn settle(edit toy: Toy) {
  while toy.is_moving() { _ = toy.advance(500.0) }
}

test "after any play, four tips of the parade bring on all four outfits" (
  length: Length,
  steps: List<Play>,
) {
  var toy = Toy(length)
  for step in steps { play(edit toy, step) }
  if not toy.ladder.is_parading() { play(edit toy, :switch_parade) }
  toy.let_go()
  for at in 0..12 { _ = toy.apply(:release(at)) }
  settle(edit toy)

  var seen = Set<Outfit>()
  for _ in 0..4 {
    toy.tip()
    settle(edit toy)
    seen.add(toy.ladder.outfit_on_stage())
  }

  expect seen.size == 4
}

// What a visitor does, who lets everything stop after each.
type Deed = tip | drag_over | drag_and_drop_back | find | choose(Outfit) | flip_the_switch

fn act_out(edit toy: Toy, deed: Deed) {
  top = toy.ladder.top()
  match deed {
    :tip => toy.tip()
    :drag_over => toy.hold_top(half_turn - top.turn)
    :drag_and_drop_back => toy.hold_top(if top.turn == 0 { 600 } else { 1200 })
    :find => toy.find(:gold)
    :choose(outfit) => _ = toy.apply(:choose(outfit))
    :flip_the_switch => _ = toy.apply(:switch_parade)
  }

  _ = toy.advance(2000.0)
  toy.let_go()
  settle(edit toy)
}

test "the parade puts the following outfit next after each tip, until a choice replaces it" (
  deeds: List<Deed>,
) {
  order: List<Outfit> = [:ringmaster, :sorceress, :harlequin, :mermaid]
  var toy = Toy(5)
  expect toy.apply(:tuck(:gold, Ribbon { hinge: 0, strand: :left }))

  var front = 0, back = 1, is_on = false, is_gold_hidden = false
  for deed in deeds {
    act_out(edit toy, deed)
    is_a_tip = deed is :tip | :drag_over or (deed == :find and is_gold_hidden)
    if is_a_tip {
      (front, back, is_gold_hidden) = (back, front, not is_gold_hidden)
    }

    if deed == :flip_the_switch { is_on = not is_on }
    if is_on and (is_a_tip or deed == :flip_the_switch) { back = (front + 1) % 4 }
    if deed is :choose(outfit) and outfit != order[front] {
      back = order.find(outfit) else panic("every outfit is in the wardrobe")
    }

    ladder = toy.ladder
    expect ladder.outfit_on_stage() == order[front] and ladder.next_outfit() == order[back]
    expect ladder.paintwork.outfit(ladder.top_face.other()) == order[back]
  }
}

fn expect_tip(tab: BrowserTab, on_stage: Outfit, next: Outfit) {
  press_each(tab, ["Tip the top"])
  expect_bill(tab, on_stage, next)
}

fn start_the_parade() -> BrowserTab {
  tab = take_a_seat()
  expect not tab.is_checked("Costume parade")
  tab.click("Costume parade")
  expect tab.is_checked("Costume parade")
  tab
}

test "the parade brings on the whole wardrobe, and goes round again" with test_tabs {
  set_time_limit(120s)
  tab = start_the_parade()
  expect_bill(tab, :ringmaster, :sorceress)
  expect_tip(tab, :sorceress, :harlequin)
  expect_tip(tab, :harlequin, :mermaid)
  expect_tip(tab, :mermaid, :ringmaster)
  expect_tip(tab, :ringmaster, :sorceress)
  expect_tip(tab, :sorceress, :harlequin)
}

test "switching on changes the next outfit without waiting for a tip" with test_tabs {
  tab = take_a_seat()
  expect_tip(tab, :sorceress, :ringmaster)
  tab.press("p")
  expect_bill(tab, :sorceress, :harlequin)
}

test "a choice takes the parade's place, and the parade goes on from it" with test_tabs {
  tab = start_the_parade()
  tab.click("Mermaid")
  wait(5s)
  expect_bill(tab, :ringmaster, :mermaid)
  expect_tip(tab, :mermaid, :ringmaster)
  expect_tip(tab, :ringmaster, :sorceress)
  expect_tip(tab, :sorceress, :harlequin)
}

test "switching off leaves both sides as they are" with test_tabs {
  set_time_limit(120s)
  tab = start_the_parade()
  press_each(tab, ["Tip the top", "Tip the top", "Costume parade"])
  expect_bill(tab, :harlequin, :mermaid)
  expect_tip(tab, :mermaid, :harlequin)
  expect_tip(tab, :harlequin, :mermaid)
  expect_tip(tab, :mermaid, :harlequin)
}

fn drag_and_drop(tab: BrowserTab, degrees: F64) {
  grip = drag_top(tab, degrees)
  expect headline(tab) == "Quick change!"
  grip.let_go()
  wait(3s)
}

test "a drag moves the parade on only if it goes over" with test_tabs {
  set_time_limit(120s)
  tab = start_the_parade()
  tab.click("Mermaid")
  drag_and_drop(tab, 60.0)
  expect_bill(tab, :ringmaster, :mermaid)
  drag_and_drop(tab, 180.0)
  expect_bill(tab, :mermaid, :ringmaster)
  drag_and_drop(tab, 180.0)  // Without the parade, the Mermaid would be next now.
  expect_bill(tab, :ringmaster, :sorceress)
}

test "Find's tip moves the parade on" with test_tabs {
  tab = start_the_parade()
  press_each(tab, ["Tuck the gold ticket", "Block 1, left ribbon"])
  expect_tip(tab, :sorceress, :harlequin)
  expect whereabouts(tab)[0] == "Back of block 2, left ribbon"
  tab.click("Find the gold ticket")
  wait(3s)
  expect_bill(tab, :harlequin, :mermaid)
  expect whereabouts(tab)[0] == "Front of block 1, left ribbon"
}

test "a reload switches the parade off" with test_tabs {
  tab = start_the_parade()
  expect_tip(tab, :sorceress, :harlequin)
  tab.reload()
  expect not tab.is_checked("Costume parade")
  expect_tip(tab, :sorceress, :ringmaster)
  expect_tip(tab, :ringmaster, :sorceress)
}

test "the parade's next outfit waits behind a peg, as a choice does" with test_tabs {
  tab = start_the_parade()
  hold_a_wave(tab, 3)
  expect has_opening_outfits(tab) and next_outfit(tab) == "Harlequin"
  expect wardrobe_note(tab) == "The Harlequin goes on once the ladder is at rest."
  tab.click("Pinch block 3")
  wait(2s)
  expect_bill(tab, :sorceress, :harlequin)
}

test "switching on replaces a waiting choice, and switching off forgets the parade's"
    with test_tabs {
  tab = take_a_seat()
  hold_a_wave(tab, 3)
  press_each(tab, ["Ringmaster"])  // Unlike a puzzle, free play takes the one that's already next.
  expect wardrobe_note(tab) == "The Ringmaster goes on once the ladder is at rest."
  press_each(tab, ["Mermaid"])
  tab.press("p")
  expect wardrobe_note(tab) == "The Harlequin goes on once the ladder is at rest."
  tab.press("p")
  expect wardrobe_note(tab) == ""
  tab.click("Pinch block 3")
  wait(3s)
  expect_bill(tab, :sorceress, :ringmaster)
}

test "three waves at once take the parade one outfit on" with test_tabs {
  tab = start_the_parade()
  tab.click("Three waves")
  wait(4s)
  expect_bill(tab, :sorceress, :harlequin)
}

test "a puzzle has no parade, and free play's carries on afterward" with test_tabs {
  set_time_limit(120s)
  tab = start_the_parade()
  hold_a_wave(tab, 3)
  open_puzzle(tab, "The Concertina")
  expect tab.is_disabled("Costume parade") and tab.is_visible("For free play only.")
  tab.press("p")
  expect not tab.is_checked("Costume parade") and tally(tab) == "Moves 0 Par 9"
  expect_tip(tab, :sorceress, :ringmaster)
  change_scene(tab, "Free play")
  expect tab.is_checked("Costume parade") and next_outfit(tab) == "Harlequin"
  tab.click("Pinch block 3")
  wait(2s)
  expect_bill(tab, :sorceress, :harlequin)
}

test "the parade's switch stays put if it's pressed behind the closed curtain" with test_tabs {
  set_time_limit(120s)
  tab = take_a_seat()
  open_puzzle(tab, "Half and Half")
  tab.click("Free play")
  wait(600ms)
  tab.click("Costume parade")
  wait(1s)
  expect not tab.is_checked("Costume parade")
  expect_tip(tab, :sorceress, :ringmaster)
}
