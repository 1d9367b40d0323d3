// The ladder in motion. Gravity and the hand only propose moves here, and the ladder's rules
// decide. The claims here say that the right moves are proposed, so that a tip or a Find is carried
// out. They don't say how fast.
import ./block { Block, Face, Turn, half_turn }
import ./ladder { Ladder, Length, Move }
import ./ribbon { Ticket }
import ./settling {
  a_tip_adds_one_wave, after_move, each_fall_uses_up_work, work_left, work_of_a_tip,
}

// Someone who hammers on the button shouldn't have long to wait for the ladder to catch up.
const most_tips_waiting = 4

// Time passes in short steps, so that a wave runs at the same pace on any screen.
const longest_step_ms = 4.0

// Speeds are in tenths of a degree for each millisecond.
const grip_speed = 12.0

pub type Toy {
  pub readonly ladder: Ladder,
  tips_waiting: Int = 0,
  // While a hand holds the top block, this is the angle that it's pulling the block toward.
  grip: Turn? = none,
}
  // Up to four tips wait their turn, and none while a hand holds the top block.
  claim 0 <= @tips_waiting <= 4
  claim @grip is none or @tips_waiting == 0

pub fn Toy.new(length: Length, is_puzzle: Bool = false) -> Toy {
  Toy { ladder: Ladder(length, is_puzzle: is_puzzle) }
}

// Whether there's no peg on the ladder, and no hand.
pub spec fn Toy.is_let_go(self) -> Bool {
  @grip is none and @ladder.blocks.all(block => not block.is_pinched)
}

// The face that the top block will show once every waiting tip has had its turn.
pub spec fn Toy.final_face(self) -> Face {
  if @tips_waiting % 2 == 0 { @ladder.top().goal } else { @ladder.top().goal.other() }
}

// Whether the ticket is tucked, and will come to the front if the toy is left alone.
pub spec fn Toy.is_finding(self, ticket: Ticket) -> Bool {
  @is_let_go() and @ladder.tucked.get(ticket)?.face() == @final_face()
}

// The tips that are waiting, and the one that's turning the top block.
pub spec fn Toy.tips_to_land(self) -> Int {
  @tips_waiting + (if @ladder.top().is_turning() { 1 } else { 0 })
}

spec fn top_landings(landed: [Int]) -> Int { landed.count(at => at == 0) }

// How much toppling and turning is left to do, with the tips that are waiting.
pub spec fn Toy.work(self) -> Int { work_left(@ladder) + @tips_waiting * work_of_a_tip(@ladder) }

// Whether two ladders have the same number of blocks, the same tickets under the same ribbons, and
// the parade's switch set the same way, and are both for a puzzle or both for free play.
spec fn have_same_parts(one: Ladder, other: Ladder) -> Bool {
  one.blocks.size == other.blocks.size
    and every ticket: Ticket { one.tucked.get(ticket) == other.tucked.get(ticket) }
    and one.is_parading() == other.is_parading()
    and one.is_puzzle == other.is_puzzle
}

spec fn have_same_pegs(one: Ladder, other: Ladder) -> Bool {
  every at in 0..one.blocks.size { one.is_pinched(at) == other.is_pinched(at) }
}

pub fn Toy.apply(edit self, move: Move) -> Bool {
  claim result == (old @ladder).allows(move)
  claim @ladder == after_move(old @ladder, move)
  claim @tips_waiting == old @tips_waiting and @grip == old @grip

  // No move spoils a Find but a peg, a turn of the top block, or pulling that ticket out.
  claim every ticket: Ticket {
    if (old self).is_finding(ticket) and not @is_finding(ticket) {
      result and (move is :pinch(_) | :topple(0) | :turn_top_back or move == :pull(ticket))
    }
  }

  @ladder.apply(move)
}

pub fn Toy.is_moving(self) -> Bool { @grip is not none or @tips_waiting > 0 or can_fall(@ladder) }

pub spec fn Toy.is_held(self) -> Bool { @grip is not none }

// Whether waves have piled up behind a pinch, all the way to the top block.
pub fn Toy.is_backed_up(self) -> Bool {
  claim if result { @ladder.blocks.any(block => block.is_pinched) }

  not @ladder.allows(:topple(0)) and not can_fall(@ladder)
}

// Tips the top block as soon as there's room.
pub fn Toy.tip(edit self) {
  spec has_room = old @grip is none and old @tips_waiting < 4
  claim @tips_waiting == old @tips_waiting + (if has_room { 1 } else { 0 })
  claim identical(@ladder, old @ladder) and @grip == old @grip

  if @grip is none { @tips_waiting = min(@tips_waiting + 1, most_tips_waiting) }
}

pub fn Toy.hold_top(edit self, angle: Turn) {
  claim @grip == angle and identical(@ladder, old @ladder)

  @grip = angle
  @tips_waiting = 0
}

// The top block goes to whichever face the hand was nearer, even if the block had lagged behind.
pub fn Toy.let_go(edit self) {
  claim match old @grip {
    some(held) => @grip is none and (@final_face() == :second) == (held >= 900)
    none => identical(self, old self)
  }

  claim have_same_parts(@ladder, old @ladder) and have_same_pegs(@ladder, old @ladder)

  angle = @grip.take() else return
  @head_for(if angle * 2 < half_turn { :first } else { :second })
}

// Lets every wave run out, and has the ladder end with the ticket's side toward the audience.
pub fn Toy.find(edit self, ticket: Ticket) {
  claim if (old @ladder).tucked.has(ticket) {
    @is_finding(ticket) and @tips_waiting <= 1
  } else {
    identical(self, old self)
  }

  claim have_same_parts(@ladder, old @ladder)

  face = @ladder.tucked.get(ticket)?.face() else return
  for at in 0..@ladder.blocks.size {
    invariant have_same_parts(@ladder, old @ladder)
    invariant every above in 0..at { not @ladder.is_pinched(above) }

    _ = @ladder.apply(:release(at))
  }

  @grip = none
  @head_for(face)
}

// Lets time pass, and returns the positions of the blocks that landed.
pub fn Toy.advance(edit self, ms: F64) -> List<Int> {
  // A panic here would stop the clock.
  claim never panics

  // Time alone moves no ticket, peg, switch or hand, and adds or removes no block.
  claim have_same_parts(@ladder, old @ladder) and have_same_pegs(@ladder, old @ladder)
  claim @grip == old @grip and @tips_waiting <= old @tips_waiting

  // No tip is lost or made up, unless a peg has left no room for it.
  claim if @grip is none and not @is_backed_up() {
    @tips_to_land() + top_landings(result) == (old self).tips_to_land()
  }

  // Unless something holds the ladder, it goes on toward the same face.
  claim if (old self).is_let_go() { @is_let_go() and @final_face() == (old self).final_face() }

  // And every frame brings it nearer.
  claim if (old self).is_let_go() and (old self).is_moving() and 0.001 <= ms <= 1000.0 {
    @work() < (old self).work()
  }

  // Nothing is missed by stopping the clock when the toy says that it isn't moving.
  claim if not (old self).is_moving() { identical(self, old self) }

  var landed = List<Int>()
  steps = (ms / longest_step_ms).ceil().to_int_clamped(0)
  for done in 0..steps {
    invariant have_same_parts(@ladder, old @ladder) and have_same_pegs(@ladder, old @ladder)
    invariant @grip == old @grip and @tips_waiting <= old @tips_waiting
    invariant if @grip is none and not @is_backed_up() {
      @tips_to_land() + top_landings(landed) == (old self).tips_to_land()
    }

    invariant if (old self).is_let_go() { @final_face() == (old self).final_face() }
    invariant if done == 0 or not (old self).is_moving() { identical(self, old self) }
    invariant if done > 0 and (old self).is_let_go() and (old self).is_moving() {
      @work() < (old self).work()
    }

    @work_the_top()
    @work_the_blocks(ms / F64(steps), edit landed)
  }

  landed
}

// Lets each block fall that can.
fn Toy.work_the_blocks(edit self, ms: F64, edit landed: List<Int>) {
  claim have_same_parts(@ladder, old @ladder) and have_same_pegs(@ladder, old @ladder)
  claim @grip == old @grip and @tips_waiting == old @tips_waiting
  claim @ladder.top().goal == (old @ladder).top().goal
  claim @tips_to_land() + top_landings(landed)
    == (old self).tips_to_land() + top_landings(old landed)
  claim if @grip is none {
    if can_fall(old @ladder) {
      work_left(@ladder) < work_left(old @ladder)
    } else {
      identical(@ladder, old @ladder)
    }
  }

  for at in 0..@ladder.blocks.size {
    invariant have_same_parts(@ladder, old @ladder) and have_same_pegs(@ladder, old @ladder)
    invariant @grip == old @grip and @tips_waiting == old @tips_waiting
    invariant @ladder.top().goal == (old @ladder).top().goal
    invariant @tips_to_land() + top_landings(landed)
      == (old self).tips_to_land() + top_landings(old landed)
    invariant if @grip is none {
      if any above in 0..at { can_fall_at(old @ladder, above) } {
        work_left(@ladder) < work_left(old @ladder)
      } else {
        identical(@ladder, old @ladder)
      }
    }

    proof if at > 0 and @ladder.allows(:topple(at)) {
      each_fall_uses_up_work(@ladder, at, 0, :topple(at))
    }

    if at > 0 { _ = @ladder.apply(:topple(at)) }
    amount = @swing_in(at, ms)
    proof if amount > 0 and @ladder.allows(:swing(at, amount)) {
      each_fall_uses_up_work(@ladder, at, amount, :swing(at, amount))
    }

    has_swung = @ladder.apply(:swing(at, amount))
    if has_swung and not @ladder.blocks[at].is_turning() { landed.push(at) }
  }
}

fn Toy.head_for(edit self, face: Face) {
  proved require @grip is none

  @tips_waiting = 0
  if @ladder.top().goal != face and not @ladder.apply(:turn_top_back) { @tips_waiting = 1 }
}

fn Toy.work_the_top(edit self) {
  // A waiting tip sets off as soon as there's room, and none is dropped unless a peg leaves none.
  spec sets_off = old @tips_waiting > 0 and (old @ladder).allows(:topple(0))
  claim if @grip is none { (@ladder.top().goal != (old @ladder).top().goal) == sets_off }
  claim @tips_waiting
    == if @is_backed_up() {
      0
    } else {
      old @tips_waiting - (if sets_off { 1 } else { 0 })
    }

  claim if (old self).is_let_go() {
    if sets_off { @work() < (old self).work() } else { identical(self, old self) }
  }

  if @grip is some(angle) {
    follow_hand(edit @ladder, angle)
  } else if @tips_waiting > 0 {
    proof if @ladder.allows(:topple(0)) { a_tip_adds_one_wave(@ladder) }
    if @ladder.apply(:topple(0)) { @tips_waiting -= 1 }
    if @is_backed_up() { @tips_waiting = 0 }
  }
}

fn follow_hand(edit ladder: Ladder, angle: Turn) {
  top = ladder.top()
  wanted: Face = if angle < top.turn { :first } else { :second }
  if angle == top.turn or wanted == top.goal { return }
  _ = ladder.apply(if top.is_turning() { :turn_top_back } else { :topple(0) })
}

// How far a block would turn in this much time.
fn Toy.swing_in(self, at: Int, ms: F64) -> Turn {
  block = @ladder.blocks[at]
  if at > 0 { return distance(falling_speed(block), ms) }
  angle = @grip else return distance(tipping_speed(block), ms)
  min(distance(grip_speed, ms), (angle - block.turn).abs())
}

fn distance(speed: F64, ms: F64) -> Turn { (speed * ms).round().to_int_clamped(1, half_turn) }

// A block topples like an upside-down pendulum, which trades its height for speed.
fn falling_speed(block: Block) -> F64 { (8.0 + 55.0 * (1.0 - radians_done(block).cos())).sqrt() }

// A wrist starts gently, and eases off a little before the block lands.
fn tipping_speed(block: Block) -> F64 { 1.5 + 4.5 * (0.8 * radians_done(block)).sin() }

fn radians_done(block: Block) -> F64 { (F64(half_turn - block.turn_left()) / 10.0).to_radians() }

pub fn can_fall(ladder: Ladder) -> Bool {
  any at in 0..ladder.blocks.size { can_fall_at(ladder, at) }
}

fn can_fall_at(ladder: Ladder, at: Int) -> Bool {
  ladder.allows(:swing(at, 1)) or (at > 0 and ladder.allows(:topple(at)))
}
