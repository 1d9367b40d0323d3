// What the page says about the ladder.
import ./ladder { Ladder }
import ./outfit { Paintwork }
import ./toy { Toy }

pub data Caption { headline: Text, hint: Text }

pub fn caption(toy: Toy, paintwork: Paintwork) -> Caption {
  if toy.ladder.is_at_rest() { return while_resting(toy.ladder, paintwork) }
  if toy.is_moving() { while_falling(toy.ladder) } else { while_held(toy) }
}

fn while_resting(ladder: Ladder, paintwork: Paintwork) -> Caption {
  Caption {
    headline: "Presenting the {paintwork.outfit(ladder.top().goal).title}",
    hint: match ladder.blocks.first_where(block => block.is_pinched) {
      some(block) => "The next wave will stop at block {block.number}."
      none => "Click or drag the top block to tip it. Click any other to pinch it."
    },
  }
}

fn while_falling(ladder: Ladder) -> Caption {
  waves = wave_count(ladder)
  Caption {
    headline: if waves > 1 { "{waves} waves at once!" } else { "Quick change!" },
    hint: "One block seems to fall all the way, but watch the numbers.",
  }
}

fn while_held(toy: Toy) -> Caption {
  Caption {
    headline: "Holding {wave_count(toy.ladder).with_noun("wave", "waves")}",
    hint: if toy.is_backed_up() {
      "There's no room for another. Take a peg off to let go."
    } else {
      "Take a peg off to let go, or tip again to pile up more."
    },
  }
}

// Each wave is waiting at a hinge, unless it's turning the last block.
fn wave_count(ladder: Ladder) -> Int {
  var count = if ladder.blocks[ladder.hinge_count()].is_turning() { 1 } else { 0 }
  for at in 0..ladder.hinge_count() {
    if ladder.hinge(at).has_wave() { count += 1 }
  }

  count
}
