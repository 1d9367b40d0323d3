// The rules that every move obeys, by subject. `Ladder.apply` claims each of them. The page runs
// none of this, and it's kept apart from the code that it checks, however alike they look.
import ./block { Face }
import ./ladder { Ladder, Move }
import ./outfit { Outfit }
import ./ribbon { Ticket }

// A move, the ladder that it was tried on, and whether it was made or refused. In each rule, `now`
// is the ladder afterward.
pub spec data Step { was: Ladder, move: Move, is_made: Bool }

// Blocks, hinges and pegs

pub spec fn Step.blocks_can_be_added_up_to_twelve(self) -> Bool {
  if @move is :add_block { @is_made == (@was.blocks.size < 12) }
}

// The last block stays on if a ticket would go with it.
pub spec fn Step.blocks_can_be_removed_down_to_five(self) -> Bool {
  last = @was.blocks.size - 1
  if @move is :remove_block {
    @is_made
      == (@was.blocks.size > 5 and every _, ribbon in @was.tucked { ribbon.hinge + 1 != last })
  }
}

// Blocks are added and removed only by hand, and one at a time.
pub spec fn Step.blocks_come_and_go_at_the_foot(self, now: Ladder) -> Bool {
  size = @was.blocks.size
  match @move {
    :add_block if @is_made => now.blocks.size == size + 1 and now.blocks[..size] == @was.blocks
    :remove_block if @is_made => now.blocks == @was.blocks[..size - 1]
    else => now.blocks.size == size
  }
}

// A new block's hinge isn't folded. It starts no wave, but one that's turning the block above goes
// on to it.
pub spec fn Step.a_new_block_is_free_and_still(self, now: Ladder) -> Bool {
  size = @was.blocks.size
  if now.blocks.size > size {
    not now.blocks[size].is_pinched
      and not now.blocks[size].is_turning()
      and not now.hinge(size - 1).is_folded()
      and now.hinge(size - 1).has_wave() == @was.blocks[size - 1].is_turning()
  }
}

// A block turns no further than its swing takes it.
pub spec fn Step.a_block_turns_only_by_its_own_swing(self, now: Ladder) -> Bool {
  every at in 0..min(now.blocks.size, @was.blocks.size) {
    (now.blocks[at].turn - @was.blocks[at].turn).abs() == match @move {
      :swing(moved, amount) if @is_made and moved == at => min(amount, @was.blocks[at].turn_left())
      else => 0
    }
  }
}

// The top block's goal decides which outfit the ladder will end in.
pub spec fn Step.the_top_changes_goal_if_tipped_or_turned_back(self, now: Ladder) -> Bool {
  (now.top().goal != @was.top().goal) == (@is_made and @move is :topple(0) | :turn_top_back)
}

pub spec fn Step.a_hinge_switches_edges_only_when_folded_flat(self, now: Ladder) -> Bool {
  every at in 0..min(now.hinge_count(), @was.hinge_count()) {
    if now.hinge(at).edge() != @was.hinge(at).edge() {
      @was.hinge(at).is_folded() and now.hinge(at).is_folded()
    }
  }
}

pub spec fn Step.a_pinched_block_does_not_turn(self, now: Ladder) -> Bool {
  every at in 0..min(now.blocks.size, @was.blocks.size) {
    if @was.blocks[at].is_pinched { now.blocks[at].turn == @was.blocks[at].turn }
  }
}

pub spec fn Step.pegs_go_on_and_come_off_only_by_hand(self, now: Ladder) -> Bool {
  every at in 0..now.blocks.size {
    now.is_pinched(at) == match @move {
      :pinch(moved) if @is_made and moved == at => true
      :release(moved) if moved == at => false
      else => @was.is_pinched(at)
    }
  }
}

// Tickets

pub spec fn Step.a_ticket_stays_with_its_ribbon_until_pulled(self, now: Ladder) -> Bool {
  every ticket: Ticket {
    now.tucked.get(ticket) == match @move {
      :tuck(moved, ribbon) if @is_made and moved == ticket => some(ribbon)
      :pull(moved) if @is_made and moved == ticket => none
      else => @was.tucked.get(ticket)
    }
  }
}

// Outfits and the parade

// A face is repainted only if every block has it squarely behind, where the mirror shows it.
pub spec fn Step.only_the_back_is_repainted(self, now: Ladder) -> Bool {
  every face: Face {
    if now.paintwork.outfit(face) != @was.paintwork.outfit(face) {
      every at in 0..now.blocks.size { now.blocks[at].shows(face.other()) }
    }
  }
}

// A puzzle also refuses the one that's already next, whether that's waiting or on the back.
// Choosing moves no block.
pub spec fn Step.any_outfit_can_be_chosen_but_the_one_on_stage(self, now: Ladder) -> Bool {
  on_stage = @was.paintwork.outfit(now.top().goal)
  next = @was.waiting else @was.paintwork.outfit(@was.blocks[0].goal.other())
  if @move is :choose(choice) {
    @is_made == (choice != on_stage and not (now.is_puzzle and choice == next))
      and now.blocks == @was.blocks
  }
}

pub spec fn Step.only_its_switch_starts_or_stops_the_parade(self, now: Ladder) -> Bool {
  (now.is_parading() != @was.is_parading()) == (@move is :switch_parade and @is_made)
}

// Switching moves no block.
pub spec fn Step.the_switch_works_except_in_a_puzzle(self, now: Ladder) -> Bool {
  if @move is :switch_parade { @is_made == not now.is_puzzle and now.blocks == @was.blocks }
}

// Until the ladder is at rest, the latest choice waits, and so does a parade that's due.
pub spec fn Step.nothing_is_painted_before_rest(self, now: Ladder) -> Bool {
  if not now.is_at_rest() {
    now.waiting == @latest_choice()
      and (now.parade == :due) == @is_parade_due(now)
      and now.paintwork == @was.paintwork
  }
}

// The latest choice goes on the back, unless that outfit is on the front. Failing that, a parade
// that's due paints the outfit that follows the one on stage.
pub spec fn Step.a_choice_or_the_parade_is_painted_at_rest(self, now: Ladder) -> Bool {
  front = now.top().goal
  if now.is_at_rest() {
    now.paintwork.outfit(front.other()) == match @latest_choice() {
      some(choice) if choice != now.paintwork.outfit(front) => choice
      _ if @is_parade_due(now) => now.paintwork.outfit(front).following()
      else => @was.paintwork.outfit(front.other())
    }
  }
}

// A choice replaces any that's waiting, and switching the parade on leaves none.
spec fn Step.latest_choice(self) -> Outfit? {
  match @move {
    :choose(choice) if @is_made => some(choice)
    :switch_parade if @is_made and @was.parade == :off => none
    else => @was.waiting
  }
}

// Whether the move has switched the parade on, or has ended a tip while it's on, or found it due.
spec fn Step.is_parade_due(self, now: Ladder) -> Bool {
  now.is_parading()
    and (not @was.is_parading() or now.top_face != @was.top_face or @was.parade == :due)
}

// Counting

// The top block has been tipped when it lands on the face that it didn't start from.
pub spec fn Step.a_tip_ends_as_the_top_lands_on_its_other_face(self, now: Ladder) -> Bool {
  (now.top_face != @was.top_face) == now.top().shows(@was.top_face.other())
}

// The moves by hand are each peg, block, tuck, pull and choice. One that's refused doesn't count,
// a choice stops counting if it's dropped, and nothing else counts.
pub spec fn Step.each_tip_and_move_by_hand_counts_one(self, now: Ladder) -> Bool {
  is_by_hand = match @move {
    :pinch(_) | :release(_) | :add_block | :remove_block => true
    :tuck(_, _) | :pull(_) | :choose(_) => true
    else => false
  }

  counts = (@is_made and is_by_hand) or now.top_face != @was.top_face
  is_dropped = now.is_at_rest() and @latest_choice() == now.outfit_on_stage()
  if @was.move_count.abs() < Int.max_value() {
    now.move_count
      == @was.move_count + (if counts { 1 } else { 0 }) - (if is_dropped { 1 } else { 0 })
  }
}

pub spec fn Step.a_puzzle_counts_only_what_the_player_can_see(self, now: Ladder) -> Bool {
  if now.is_puzzle and now.move_count > @was.move_count {
    now.blocks != @was.blocks
      or (any ticket: Ticket { now.tucked.get(ticket) != @was.tucked.get(ticket) })
      or now.next_outfit() != @was.next_outfit()
  }
}
