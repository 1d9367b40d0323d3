// What follows from the ladder's rules, for every ladder that there can be. None of this is run.
import ./block { half_turn }
import ./ladder { Ladder }
import ./ribbon { Ticket }

// At rest, each block shows exactly one face, and together they show one whole outfit.
pub proof fn one_outfit_at_rest(ladder: Ladder, at: Int) {
  require ladder.is_at_rest() and 0 <= at < ladder.blocks.size
  claim ladder.blocks[at].shows(ladder.top().goal)
  claim not ladder.blocks[at].shows(ladder.top().goal.other())

  if at > 0 { one_outfit_at_rest(ladder, at - 1) }
}

// No block swings through its neighbor, and no hinge is bent backward.
pub proof fn no_hinge_is_forced(ladder: Ladder, at: Int) {
  require 0 <= at < ladder.hinge_count()
  claim 0 <= ladder.hinge(at).opening() <= half_turn
  claim ladder.hinge(at).is_folded() == (ladder.hinge(at).opening() == 0)
}

// At rest, a ticket can be pulled out just when its ribbon's face is the one that shows. So a
// ticket that has vanished is one tip away.
pub proof fn a_ticket_is_one_tip_away(ladder: Ladder, ticket: Ticket) {
  require ladder.is_at_rest()
  claim ladder.allows(:topple(0))
  claim if ladder.tucked.get(ticket) is some(ribbon) {
    ladder.allows(:pull(ticket)) == (ladder.top().goal == ribbon.face())
  }
}
