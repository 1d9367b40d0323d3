// The ladder and its rules. `apply` is the only way to change one, so its claims cover everything
// that the page can do.
import ./block { Block, Face, Turn }
import ./hinge { Hinge, inner_face }
import ./outfit { Outfit, Paintwork }
import ./ribbon { Ribbon, Strand, Ticket }
import ./rulebook { Step }

// The performer is five blocks tall, and there are paintings for seven more.
pub const fewest_blocks = 5
pub const most_blocks = 12

// Free play and every puzzle start with this many blocks.
pub const opening_length = 6

pub type Length = Int where fewest_blocks <= it <= most_blocks

// `at` is a block's position, which counts from 0 at the top.
pub type Move =
  | topple(at: Int)
  | swing(at: Int, amount: Turn)
  | turn_top_back
  | pinch(at: Int)
  | release(at: Int)
  | add_block
  | remove_block
  | tuck(ticket: Ticket, ribbon: Ribbon)
  | pull(ticket: Ticket)
  | choose(choice: Outfit)
  | switch_parade

// While the costume parade is on, it's `due` to paint the back from a tip or a switching on until
// the ladder is at rest, and is otherwise `ready`.
pub type Parade = off | ready | due

pub type Ladder {
  // A puzzle's ladder has no parade, and refuses the outfit that's already next.
  pub readonly is_puzzle: Bool,
  pub readonly blocks: List<Block>,
  pub readonly tucked: Map<Ticket, Ribbon>,
  pub readonly paintwork: Paintwork = Paintwork(),
  // An outfit that has been chosen, and can't be painted on until the ladder is at rest.
  pub readonly waiting: Outfit? = none,
  pub readonly parade: Parade = :off,
  // The face that the top block last landed on.
  pub readonly top_face: Face = :first,
  // What a puzzle is scored by. It's kept here so that no way of making a move can miss it.
  pub readonly move_count: Int = 0,
}
  claim fewest_blocks <= @blocks.size <= most_blocks
  // The blocks never change order.
  claim every at in 0..@blocks.size { @blocks[at].number == at + 1 }
  claim not @blocks[0].is_pinched
  // A falling block swings from one that has already landed.
  claim every at in 1..@blocks.size {
    if @blocks[at].is_turning() {
      not @blocks[at - 1].is_turning() and @blocks[at - 1].goal == @blocks[at].goal
    }
  }
  // Each tucked ticket has a ribbon to itself, and that ribbon is part of the ladder.
  claim every _, ribbon in @tucked { 0 <= ribbon.hinge < @blocks.size - 1 }
  claim every one, ribbon in @tucked {
    every other, its_ribbon in @tucked { one == other or ribbon != its_ribbon }
  }
  // No choice is left waiting at rest, and nor is the parade.
  claim if @is_at_rest() { @waiting is none and @parade != :due }
  // The parade's outfits cost no move, so with them a puzzle could be solved under par.
  claim if @is_puzzle { not @is_parading() }
  // The top block never reaches its other face unnoticed.
  claim not @blocks[0].shows(@top_face.other())

pub fn Ladder.new(length: Length, is_puzzle: Bool = false) -> Ladder {
  claim result.blocks.size == length and result.is_at_rest() and result.tucked.is_empty()
  claim result.move_count == 0
  claim not result.is_parading()
  claim result.is_puzzle == is_puzzle

  Ladder { is_puzzle, blocks: List.filled_by(length, at => Block(at + 1, :first)), tucked: Map() }
}

pub fn Ladder.top(self) -> Block { @blocks[0] }

pub fn Ladder.is_pinched(self, at: Int) -> Bool {
  0 <= at < @blocks.size and @blocks[at].is_pinched
}

pub fn Ladder.hinge_count(self) -> Int { @blocks.size - 1 }

// The hinge below the block at this position.
pub fn Ladder.hinge(self, at: Int) -> Hinge { Hinge { upper: @blocks[at], lower: @blocks[at + 1] } }

pub fn Ladder.is_at_rest(self) -> Bool { are_at_rest(@blocks) }

// Whether nothing is turning, and every hinge hangs open.
fn are_at_rest(blocks: [Block]) -> Bool {
  blocks.all(block => not block.is_turning()) and every at in 0..blocks.size - 1 {
    not Hinge { upper: blocks[at], lower: blocks[at + 1] }.is_folded()
  }
}

// The outfit that the top block shows, or will show when it lands.
pub fn Ladder.outfit_on_stage(self) -> Outfit { @paintwork.outfit(@top().goal) }

pub fn Ladder.next_outfit(self) -> Outfit {
  @outfit_to_paint() else @paintwork.outfit(@top().goal.other())
}

// The outfit that's waiting for rest, whether it was chosen or is the parade's. As with the outfit
// on stage, this counts on the top block landing where it's heading.
pub fn Ladder.outfit_to_paint(self) -> Outfit? {
  if @waiting is not none { return @waiting }
  has_moved_on = @parade == :due or (@parade == :ready and @top().goal != @top_face)
  if has_moved_on { @outfit_on_stage().following() } else { none }
}

pub fn Ladder.is_parading(self) -> Bool { @parade is :ready | :due }

// The position of the block that a ribbon lies along now.
pub fn Ladder.block_under(self, ribbon: Ribbon) -> Int { ribbon.block(@hinge(ribbon.hinge).edge()) }

// One face of a block belongs to the hinge below it, and the other to the hinge above.
pub fn Ladder.ribbons_on(self, at: Int, face: Face) -> List<Ribbon> {
  claim every ribbon: Ribbon {
    result.has(ribbon)
      == (0 <= ribbon.hinge < @hinge_count()
        and @block_under(ribbon) == at
        and ribbon.face() == face)
  }

  owner = if inner_face(at) == face { at } else { at - 1 }
  if not (0 <= owner < @hinge_count()) { return [] }
  middle = Ribbon { hinge: owner, strand: :middle }
  if @block_under(middle) == at { return [middle] }
  [Ribbon { ..middle, strand: :left }, Ribbon { ..middle, strand: :right }]
}

pub fn Ladder.ticket_under(self, ribbon: Ribbon) -> Ticket? {
  claim every ticket: Ticket { (result == ticket) == (@tucked.get(ticket) == ribbon) }

  Ticket.all.first_where(ticket => @tucked.get(ticket) == ribbon)
}

// Whether a ribbon faces the audience, and isn't shut inside a fold.
pub fn Ladder.is_in_view(self, ribbon: Ribbon) -> Bool {
  0 <= ribbon.hinge < @hinge_count()
    and @blocks[@block_under(ribbon)].shows(ribbon.face())
    and not @hinge(ribbon.hinge).is_folded()
}

pub fn Ladder.allows(self, move: Move) -> Bool {
  match move {
    :topple(at) => @is_free(at) and @is_pushed(at) and @has_room(at)
    :swing(at, _) => @is_free(at) and @blocks[at].is_turning()
    :turn_top_back => @top().is_turning()
    :pinch(at) => at > 0 and @is_free(at)
    :release(at) => @is_pinched(at)
    :add_block => @blocks.size < most_blocks
    :remove_block => @blocks.size > fewest_blocks and not @has_ticket_in_last_hinge()
    :tuck(ticket, ribbon) => not @tucked.has(ticket) and @is_in_view(ribbon) and @is_vacant(ribbon)
    :pull(ticket) => @tucked.get(ticket) is some(ribbon) and @is_in_view(ribbon)
    :choose(choice) =>
      choice != @outfit_on_stage() and not (@is_puzzle and choice == @next_outfit())
    :switch_parade => not @is_puzzle
  }
}

// Makes the move if it's allowed, and returns whether it was.
pub fn Ladder.apply(edit self, move: Move) -> Bool {
  claim result == (old self).allows(move)
  claim if not result { identical(self, old self) }
  claim never panics
  claim @is_puzzle == old @is_puzzle

  // rulebook.stet spells out the rest of the rules.
  spec step = Step { was: old self, move, is_made: result }

  // Blocks, hinges and pegs
  claim step.blocks_can_be_added_up_to_twelve()
  claim step.blocks_can_be_removed_down_to_five()
  claim step.blocks_come_and_go_at_the_foot(self)
  claim step.a_new_block_is_free_and_still(self)
  claim step.a_block_turns_only_by_its_own_swing(self)
  claim step.the_top_changes_goal_if_tipped_or_turned_back(self)
  claim step.a_hinge_switches_edges_only_when_folded_flat(self)
  claim step.a_pinched_block_does_not_turn(self)
  claim step.pegs_go_on_and_come_off_only_by_hand(self)

  // Tickets
  claim step.a_ticket_stays_with_its_ribbon_until_pulled(self)

  // Outfits and the parade
  claim step.only_the_back_is_repainted(self)
  claim step.any_outfit_can_be_chosen_but_the_one_on_stage(self)
  claim step.only_its_switch_starts_or_stops_the_parade(self)
  claim step.the_switch_works_except_in_a_puzzle(self)
  claim step.nothing_is_painted_before_rest(self)
  claim step.a_choice_or_the_parade_is_painted_at_rest(self)

  // Counting
  claim step.a_tip_ends_as_the_top_lands_on_its_other_face(self)
  claim step.each_tip_and_move_by_hand_counts_one(self)
  claim step.a_puzzle_counts_only_what_the_player_can_see(self)

  if not @allows(move) { return false }
  match move {
    :topple(at) => @blocks[at].goal = @blocks[at].goal.other()
    :swing(at, amount) => @blocks[at].swing(amount)
    :turn_top_back => @blocks[0].goal = @blocks[0].goal.other()
    :pinch(at) => @blocks[at].is_pinched = true
    :release(at) => @blocks[at].is_pinched = false
    :add_block => @blocks.push(Block(@blocks.size + 1, @face_for_new_block()))
    :remove_block => @blocks.truncate(@blocks.size - 1)
    :tuck(ticket, ribbon) => @tucked[ticket] = ribbon
    :pull(ticket) => _ = @tucked.swap_remove(ticket)
    :choose(choice) => @waiting = choice
    :switch_parade => switch_parade(edit @parade, edit @waiting)
  }

  has_tipped = @blocks[0].shows(@top_face.other())
  if has_tipped { @top_face = @top_face.other() }

  // The parade paints first, so that a choice covers its outfit.
  step_parade(edit @parade, edit @paintwork, @blocks, has_tipped)
  is_dropped = settle_choice(edit @waiting, edit @paintwork, @blocks)

  // No move may panic, even after more of them than an Int can count.
  @move_count = @move_count.saturating_add(moves_counted(move, has_tipped, is_dropped))
  true
}

// The next three take fields, since a ladder that's part way through a move can't be passed on.
fn switch_parade(edit parade: Parade, edit waiting: Outfit?) {
  if parade == :off {
    parade = :due
    waiting = none
  } else {
    parade = :off
  }
}

// A tip makes the parade due. It paints only at rest, when one face is hidden on every block.
fn step_parade(edit parade: Parade, edit paintwork: Paintwork, blocks: [Block], has_tipped: Bool) {
  if has_tipped and parade == :ready { parade = :due }
  if parade != :due or not are_at_rest(blocks) { return }
  front = blocks[0].goal
  paintwork.repaint(front.other(), paintwork.outfit(front).following())
  parade = :ready
}

// At rest, a waiting choice goes on the back. Returns true if it's dropped instead, because that
// outfit is on the front.
fn settle_choice(edit waiting: Outfit?, edit paintwork: Paintwork, blocks: [Block]) -> Bool {
  choice = waiting else return false
  if not are_at_rest(blocks) { return false }
  front = blocks[0].goal
  paintwork.repaint(front.other(), choice)
  waiting = none
  paintwork.outfit(front) == choice
}

// What a move adds to the count. A dropped choice was counted when it was made, and is taken back.
fn moves_counted(move: Move, has_tipped: Bool, is_dropped: Bool) -> Int {
  costs_nothing = move is :topple(_) | :swing(_, _) | :turn_top_back | :switch_parade
  var counted = if costs_nothing { 0 } else { 1 }
  if has_tipped { counted += 1 }
  if is_dropped { counted -= 1 }
  counted
}

fn Ladder.has_ticket_in_last_hinge(self) -> Bool {
  @tucked.any((_, ribbon) => ribbon.hinge == @hinge_count() - 1)
}

fn Ladder.is_vacant(self, ribbon: Ribbon) -> Bool { @tucked.all((_, taken) => taken != ribbon) }

fn Ladder.is_free(self, at: Int) -> Bool { 0 <= at < @blocks.size and not @blocks[at].is_pinched }

// A hand can tip the top block. Any other waits for the one above to land flat against it.
fn Ladder.is_pushed(self, at: Int) -> Bool {
  if @blocks[at].is_turning() { return false }
  at == 0 or (not @blocks[at - 1].is_turning() and @hinge(at - 1).is_folded())
}

// Until an earlier wave has cleared the block below, that block is in the way.
fn Ladder.has_room(self, at: Int) -> Bool {
  at == @hinge_count() or (not @blocks[at + 1].is_turning() and not @hinge(at).has_wave())
}

// If the last block is still falling, its wave will go on to turn the new one.
fn Ladder.face_for_new_block(self) -> Face {
  last = @blocks[@blocks.size - 1]
  if last.is_turning() { last.goal.other() } else { last.goal }
}
