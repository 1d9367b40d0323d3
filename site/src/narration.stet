// What the page says about the ladder.
import ./ladder { Ladder }
import ./outfit { Paintwork }

pub fn headline(ladder: Ladder, paintwork: Paintwork) -> Text {
  if ladder.is_at_rest() {
    return "Presenting the {paintwork.outfit(ladder.top().goal).title}"
  }

  waves = wave_count(ladder)
  if waves > 1 { "{waves} waves at once!" } else { "Quick change!" }
}

// Each wave is waiting at a hinge, unless it's turning the last block.
fn wave_count(ladder: Ladder) -> Int {
  var count = if ladder.blocks[ladder.hinge_count()].is_turning() { 1 } else { 0 }
  for at in 0..ladder.hinge_count() {
    if ladder.hinge(at).has_wave() { count += 1 }
  }

  count
}
