import ./player { Play, Position, play }
import ./ribbon { Ribbon, Strand }

fn rests_on(toy: Toy, face: Face) -> Bool {
  not toy.is_moving() and toy.ladder.blocks.all(block => block.shows(face))
}

test "one tip lands each block once, from the top down" {
  var toy = Toy(6)
  toy.tip()
  expect toy.advance(2500.0) == [0, 1, 2, 3, 4, 5]
  expect rests_on(toy, :second)
}

test "a second wave sets off while the first is still falling" {
  var toy = Toy(12)
  toy.tip()
  toy.tip()
  landed = toy.advance(2000.0)
  expect landed.count(at => at == 1) == 2 and not landed.has(11)
  _ = toy.advance(4000.0)
  expect rests_on(toy, :first)
}

fn wave_time(frame_ms: F64) -> F64 {
  var toy = Toy(6), elapsed = 0.0
  toy.tip()
  while toy.is_moving() {
    _ = toy.advance(frame_ms)
    elapsed += frame_ms
  }

  elapsed
}

test "a wave takes the same time on any screen, to within the slowest one's frame" {
  expect wave_time(each(4.2, 8.3, 50.0)).is_near(wave_time(16.7), 50.0)
}

fn waves_sent(edit toy: Toy) -> Int { toy.advance(8000.0).count(at => at == 0) }

test "up to four tips wait their turn" {
  (tips, waves) = each((1, 1), (3, 3), (4, 4), (5, 4), (100, 4))
  var toy = Toy(5)
  for _ in 0..tips { toy.tip() }
  expect waves_sent(edit toy) == waves and not toy.is_moving()
}

test "a tip that has set off leaves room for four more" {
  var toy = Toy(5)
  toy.tip()
  _ = toy.advance(100.0)
  for _ in 0..6 { toy.tip() }
  expect waves_sent(edit toy) == 5 and rests_on(toy, :second)
}

test "a peg drops only the tips that it has no room for" {
  (at, waves) = each((1, 1), (2, 2), (3, 3), (4, 4), (5, 4))
  var toy = Toy(6)
  expect toy.apply(:pinch(at))
  for _ in 0..4 { toy.tip() }
  expect waves_sent(edit toy) == waves
  expect toy.apply(:release(at)) and waves_sent(edit toy) == 0
}

test "a hand on the top block drops the waiting tips, and takes no more" {
  var toy = Toy(5)
  toy.tip()
  toy.hold_top(0)
  toy.tip()
  expect waves_sent(edit toy) == 0
  toy.let_go()
  expect waves_sent(edit toy) == 0 and rests_on(toy, :first)
}

test "tips that have no room behind a pinch are dropped" {
  var toy = Toy(5)
  expect toy.apply(:pinch(1))
  for _ in 0..4 { toy.tip() }
  expect toy.advance(3000.0) == [0] and toy.is_backed_up() and not toy.is_moving()
  expect toy.apply(:release(1))
  expect toy.advance(3000.0) == [1, 2, 3, 4]
}

test "the top block follows a hand, and then falls to the nearer face" {
  (angle, face) = each((899, Face.first), (900, Face.second))
  var toy = Toy(5)
  toy.hold_top(1500)
  _ = toy.advance(500.0)
  toy.hold_top(angle)
  expect toy.advance(500.0) == [] and toy.ladder.top().turn == angle
  toy.let_go()
  _ = toy.advance(3000.0)
  expect rests_on(toy, face)
}

test "a flick counts even if it's over before the next frame" {
  var toy = Toy(5)
  toy.hold_top(half_turn)
  toy.let_go()
  _ = toy.advance(3000.0)
  expect rests_on(toy, :second)
}

test "a waiting choice goes on even if the ladder is at rest for less than a frame" {
  var toy = Toy(5)
  toy.hold_top(10)
  _ = toy.advance(50.0)
  expect toy.apply(:choose(:mermaid)) and toy.ladder.waiting == :mermaid
  toy.let_go()
  toy.tip()
  expect toy.advance(50.0) == [0] and not toy.ladder.is_at_rest()
  expect toy.ladder.paintwork.outfit(:second) == :mermaid and toy.ladder.waiting is none
}

test "Find does nothing for a ticket that isn't tucked" {
  var toy = Toy(5)
  expect toy.apply(:pinch(2))
  toy.tip()
  earlier = copy toy
  toy.find(:gold)
  expect toy == earlier
}

test "Find drains the longest ladder when it's folded right up" {
  var toy = Toy(12)
  hinge = each(0, 5, 9, 10)
  tuck(edit toy, :rose, Ribbon { hinge, strand: :left })
  expect toy.apply(:pinch(11))
  for _ in 0..12 {
    toy.tip()
    _ = toy.advance(3000.0)
  }

  expect toy.is_backed_up() and (every at in 0..11 { toy.ladder.hinge(at).is_folded() })
  toy.find(:rose)
  expect_to_find(edit toy, :rose)
}

// Tips the ladder first if the ribbon is on the back.
fn tuck(edit toy: Toy, ticket: Ticket, ribbon: Ribbon) {
  if not toy.ladder.is_in_view(ribbon) { toy.tip() }
  _ = toy.advance(4000.0)
  expect toy.apply(:tuck(ticket, ribbon))
}

fn expect_to_find(edit toy: Toy, ticket: Ticket) {
  _ = toy.advance(8000.0)
  expect not toy.is_moving() and toy.apply(:pull(ticket))
}

// Starts a ladder with the rose ticket on any of its ribbons, and the mint one beside it.
fn with_tickets(length: Length, place: Position, strand: Strand) -> Toy {
  var toy = Toy(length)
  hinge = place % (length - 1)
  tuck(edit toy, :rose, Ribbon { hinge, strand })
  tuck(edit toy, :mint, Ribbon { hinge: if hinge > 0 { hinge - 1 } else { 1 }, strand })
  toy
}

test "a ticket is found after any play" (
  length: Length,
  place: Position,
  strand: Strand,
  steps: List<Play>,
) {
  var toy = with_tickets(length, place, strand)
  for step in steps { play(edit toy, step) }
  for ticket in toy.ladder.tucked.keys() {
    toy.find(ticket)
    expect_to_find(edit toy, ticket)
  }
}

test "a Find that's interrupted can be tried again" (
  length: Length,
  place: Position,
  strand: Strand,
  rounds: List<(Ticket, u8, Play)>,
) {
  var toy = with_tickets(length, place, strand)
  for (ticket, time, interruption) in rounds {
    toy.find(ticket)
    play(edit toy, :wait(time))
    play(edit toy, interruption)
  }

  for ticket in toy.ladder.tucked.keys() {
    var again = copy toy
    again.find(ticket)
    expect_to_find(edit again, ticket)
  }
}

test "a Find goes on through a choice of outfit, the parade, or a block that's added or removed" (
  length: Length,
  place: Position,
  strand: Strand,
  steps: List<Play>,
  meanwhile: List<Play>,
) {
  var toy = with_tickets(length, place, strand)
  for step in steps {
    if step is not :pull(:rose) { play(edit toy, step) }
  }

  toy.find(:rose)
  for step in meanwhile {
    match step {
      :choose(_) | :switch_parade | :add | :remove => play(edit toy, step)
      :tuck(_, _, _) | :pull(:mint) | :let_go | :wait(_) => play(edit toy, step)
      else => {}
    }
  }

  expect_to_find(edit toy, :rose)
}
