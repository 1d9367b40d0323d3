// What the page says about the ladder.
import ./attempt { Attempt, Score }
import ./ladder { Ladder, Move }
import ./ribbon { Ribbon, Strand, Ticket }
import ./toy { Toy }

pub data Caption { headline: Text, hint: Text, stars: Int? = none }

pub fn caption(toy: Toy) -> Caption {
  if toy.ladder.is_at_rest() { return while_resting(toy.ladder) }
  if toy.is_moving() { while_falling(toy.ladder) } else { while_held(toy) }
}

pub fn while_tucking(ladder: Ladder, ticket: Ticket) -> Caption {
  has_room = any hinge in 0..ladder.hinge_count() {
    Strand.all.any(strand => ladder.allows(:tuck(ticket, Ribbon { hinge, strand })))
  }

  Caption {
    headline: "Pick a ribbon, any ribbon",
    hint: if has_room {
      "Click one that's lit, to tuck the {ticket.name} ticket under it."
    } else {
      "No empty ribbon is in view. Let the ladder hang open first."
    },
  }
}

pub fn in_a_puzzle(attempt: Attempt) -> Caption {
  if attempt.moves_shown is some(shown) { return while_showing(attempt, shown) }
  if attempt.score() is some(score) { return once_solved(score) }
  usual = caption(attempt.toy)
  if not attempt.is_helped { return usual }
  Caption {
    headline: if attempt.solved_in is none { usual.headline } else { "That's the pose" },
    hint: "There's no score after Show me. Start again to earn your stars.",
  }
}

fn while_showing(attempt: Attempt, shown: Int) -> Caption {
  par = attempt.puzzle.par
  if shown == 0 {
    return Caption {
      headline: "Watch closely: {par} moves",
      hint: "A move of your own stops the lesson.",
    }
  }

  (name, hint) = describe(attempt.puzzle.solution()[shown - 1], attempt.toy.ladder)
  Caption { headline: "{shown} of {par}: {name}", hint }
}

// The name of a move that has just been made, and a word about it.
fn describe(move: Move, ladder: Ladder) -> (Text, Text) {
  match move {
    :topple(0) => ("Tip the top", "A wave turns each block, until a peg or another wave stops it.")
    :pinch(at) => ("Pinch block {at + 1}", "The next wave will stop there.")
    :add_block => ("Add a block", "That makes {ladder.blocks.size}.")
    :remove_block => ("Remove a block", "That leaves {ladder.blocks.size}.")
    :choose(outfit) => ("Choose the {outfit.title}", "It's painted on the back.")
    :tuck(ticket, ribbon) => (
      "Tuck the {ticket.name} ticket",
      "It goes under block {ladder.block_under(ribbon) + 1}'s {ribbon.strand.name} ribbon.",
    )
    else => panic("no solution has this kind of move")
  }
}

fn once_solved(score: Score) -> Caption {
  over = score.moves - score.puzzle.par
  verdict = if over <= 0 { "That's par!" } else { "That's {over} over par." }
  Caption {
    headline: "Solved in {score.moves}",
    hint: "{verdict} Next on the bill: {score.puzzle.next().title}.",
    stars: score.puzzle.stars(score.moves),
  }
}

fn while_resting(ladder: Ladder) -> Caption {
  Caption {
    headline: "Presenting the {ladder.outfit_on_stage().title}",
    hint: next_thing_to_try(ladder),
  }
}

fn next_thing_to_try(ladder: Ladder) -> Text {
  if ladder.blocks.first_where(block => block.is_pinched) is some(pinched) {
    return "The next wave will stop at block {pinched.number}."
  }

  tucked = ladder.tucked.keys()
  if tucked.first_where(ticket => not ladder.allows(:pull(ticket))) is some(hidden) {
    return "The {hidden.name} ticket has vanished! Look in the mirror, or tip again."
  }

  match tucked.last() {
    some(ticket) => "Keep your eye on the {ticket.name} ticket, and tip the top."
    none => "Click or drag the top block to tip it. Click any other to pinch it."
  }
}

fn while_falling(ladder: Ladder) -> Caption {
  waves = wave_count(ladder)
  Caption {
    headline: if waves > 1 { "{waves} waves at once!" } else { "Quick change!" },
    hint: "One block seems to fall all the way, but watch the numbers.",
  }
}

fn while_held(toy: Toy) -> Caption {
  Caption {
    headline: "Holding {wave_count(toy.ladder).with_noun("wave", "waves")}",
    hint: if toy.is_backed_up() {
      "There's no room for another. Take a peg off to let go."
    } else {
      "Take a peg off to let go, or tip again to pile up more."
    },
  }
}

// Each wave is waiting at a hinge, unless it's turning the last block.
fn wave_count(ladder: Ladder) -> Int {
  var count = if ladder.blocks[ladder.hinge_count()].is_turning() { 1 } else { 0 }
  for at in 0..ladder.hinge_count() {
    if ladder.hinge(at).has_wave() { count += 1 }
  }

  count
}
