import ./block { half_turn }
import ./ladder { Length }
import ./player { Play, play }
import ./ribbon { Ribbon }
import ./toy { Toy }

// The proof would say nothing if no tip were ever counted.
test "five whole waves are five tips that the proof is about, and a fall back is none" {
  var ladder = Ladder(5), moves = List<Move>()
  expect ladder.apply(:switch_parade)
  for _ in 0..5 {
    moves.extend([:topple(0), :swing(0, 600), :turn_top_back, :swing(0, 600)])
    for at in 0..5 { moves.extend([:topple(at), :swing(at, half_turn)]) }
  }

  names = outfits_brought_on(ladder, moves).map(outfit => outfit.name)
  expect names.join(" ") == "sorceress harlequin mermaid ringmaster sorceress"
}

fn settle(edit toy: Toy) {
  while toy.is_moving() { _ = toy.advance(500.0) }
}

test "after any play, four tips of the parade bring on all four outfits" (
  length: Length,
  steps: List<Play>,
) {
  var toy = Toy(length)
  for step in steps { play(edit toy, step) }
  if not toy.ladder.is_parading() { play(edit toy, :switch_parade) }
  toy.let_go()
  for at in 0..12 { _ = toy.apply(:release(at)) }
  settle(edit toy)

  var seen = Set<Outfit>()
  for _ in 0..4 {
    toy.tip()
    settle(edit toy)
    seen.add(toy.ladder.outfit_on_stage())
  }

  expect seen.size == 4
}

// What a visitor does, who lets everything stop after each.
type Deed = tip | drag_over | drag_and_drop_back | find | choose(Outfit) | flip_the_switch

fn act_out(edit toy: Toy, deed: Deed) {
  top = toy.ladder.top()
  match deed {
    :tip => toy.tip()
    :drag_over => toy.hold_top(half_turn - top.turn)
    :drag_and_drop_back => toy.hold_top(if top.turn == 0 { 600 } else { 1200 })
    :find => toy.find(:gold)
    :choose(outfit) => _ = toy.apply(:choose(outfit))
    :flip_the_switch => _ = toy.apply(:switch_parade)
  }

  _ = toy.advance(2000.0)
  toy.let_go()
  settle(edit toy)
}

test "the parade does as the ticket says" (deeds: List<Deed>) {
  order: List<Outfit> = [:ringmaster, :sorceress, :harlequin, :mermaid]
  var toy = Toy(5)
  expect toy.apply(:tuck(:gold, Ribbon { hinge: 0, strand: :left }))

  var front = 0, back = 1, is_on = false, is_gold_hidden = false
  for deed in deeds {
    act_out(edit toy, deed)
    is_a_tip = deed is :tip | :drag_over or (deed == :find and is_gold_hidden)
    if is_a_tip {
      (front, back, is_gold_hidden) = (back, front, not is_gold_hidden)
    }

    if deed == :flip_the_switch { is_on = not is_on }
    if is_on and (is_a_tip or deed == :flip_the_switch) { back = (front + 1) % 4 }
    if deed is :choose(outfit) and outfit != order[front] {
      back = order.find(outfit) else panic("every outfit is in the wardrobe")
    }

    ladder = toy.ladder
    expect ladder.outfit_on_stage() == order[front] and ladder.next_outfit() == order[back]
    expect ladder.paintwork.outfit(ladder.top_face.other()) == order[back]
  }
}
