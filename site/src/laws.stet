// What follows from the ladder's rules, for every ladder that there can be. None of this is run.
import ./block { Face, half_turn }
import ./ladder { Ladder }
import ./ribbon { Ribbon, Ticket }

// At rest, each block shows exactly one face, and together they show one whole outfit.
pub proof fn one_outfit_at_rest(ladder: Ladder, at: Int) {
  require ladder.is_at_rest() and 0 <= at < ladder.blocks.size
  claim ladder.blocks[at].shows(ladder.top().goal)
  claim not ladder.blocks[at].shows(ladder.top().goal.other())

  if at > 0 { one_outfit_at_rest(ladder, at - 1) }
}

// And the other way round: a ladder whose blocks have all landed on one face is at rest, so
// nothing that waits for rest is kept waiting.
pub proof fn one_outfit_is_rest(ladder: Ladder, face: Face) {
  require ladder.blocks.all(block => block.goal == face and block.turn == face.turn)
  claim ladder.is_at_rest()
}

// No block swings through its neighbor, and no hinge is bent backward.
pub proof fn no_hinge_is_forced(ladder: Ladder, at: Int) {
  require 0 <= at < ladder.hinge_count()
  claim 0 <= ladder.hinge(at).opening() <= half_turn
  claim ladder.hinge(at).is_folded() == (ladder.hinge(at).opening() == 0)
}

// At rest, a ticket can be pulled out just when its ribbon's face is the one that shows. So a
// ticket that has vanished is one tip away.
pub proof fn a_ticket_is_one_tip_away(ladder: Ladder, ticket: Ticket) {
  require ladder.is_at_rest()
  claim ladder.allows(:topple(0))
  claim if ladder.tucked.get(ticket) is some(ribbon) {
    ladder.allows(:pull(ticket)) == (ladder.top().goal == ribbon.face())
  }
}

// Any block but the top one can be pinched, even in midair.
pub proof fn any_lower_block_can_be_pinched(ladder: Ladder, at: Int) {
  claim ladder.allows(:pinch(at))
    == (1 <= at < ladder.blocks.size and not ladder.blocks[at].is_pinched)
}

// At rest, a ticket that isn't tucked can go under any empty ribbon on the side that shows.
pub proof fn any_empty_ribbon_takes_a_ticket(ladder: Ladder, ticket: Ticket, ribbon: Ribbon) {
  require ladder.is_at_rest() and 0 <= ribbon.hinge < ladder.blocks.size - 1
  claim ladder.allows(:tuck(ticket, ribbon))
    == (ladder.top().goal == ribbon.face()
      and not ladder.tucked.has(ticket)
      and ladder.ticket_under(ribbon) is none)
}

// At any time, a ticket goes in or comes out only at a ribbon that squarely faces the audience.
pub proof fn no_hand_reaches_a_hidden_ribbon(ladder: Ladder, ticket: Ticket, ribbon: Ribbon) {
  require ladder.allows(:tuck(ticket, ribbon))
    or (ladder.allows(:pull(ticket)) and ladder.tucked.get(ticket) == ribbon)
  claim ladder.blocks[ladder.block_under(ribbon)].turn == ribbon.face().turn
  claim ladder.hinge(ribbon.hinge).opening() > 0
}

// A ribbon lies along one of the two blocks that it joins. It crosses to the other when its hinge
// switches edges and at no other time, so the crossing is always hidden inside a fold.
pub proof fn a_ribbon_crosses_with_its_hinge(one: Ladder, other: Ladder, ribbon: Ribbon) {
  require 0 <= ribbon.hinge < min(one.hinge_count(), other.hinge_count())
  claim ribbon.hinge <= one.block_under(ribbon) <= ribbon.hinge + 1
  claim (one.block_under(ribbon) == other.block_under(ribbon))
    == (one.hinge(ribbon.hinge).edge() == other.hinge(ribbon.hinge).edge())
}

// The wardrobe's mark can be trusted: at rest the next outfit is on the back, and until then the
// parade marks the one that follows the outfit on stage, unless a choice is waiting.
pub proof fn the_next_outfit_is_marked(ladder: Ladder) {
  claim if ladder.is_at_rest() {
    ladder.next_outfit() == ladder.paintwork.outfit(ladder.top().goal.other())
  }

  claim if ladder.waiting is some(choice) { ladder.next_outfit() == choice }
  claim if ladder.parade == :due and ladder.waiting is none {
    ladder.next_outfit() == ladder.outfit_on_stage().following()
  }
}
