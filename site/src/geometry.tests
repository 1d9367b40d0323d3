import ./block { half_turn }
import ./ladder { Length }
import ./player { Play, play }
import ./toy { Toy }

fn centers(ladder: Ladder) -> List<(Int, Int)> {
  poses(ladder).map(pose => (whole(pose.center.y), whole(pose.center.z)))
}

fn whole(length: F64) -> Int { length.round().to_int_clamped() }

test "a tip lifts every block by one place, and the wave drops each one back" {
  var ladder = Ladder(5)
  hanging: List<(Int, Int)> = [(0, 0), (103, 0), (206, 0), (309, 0), (412, 0)]
  expect centers(ladder) == hanging
  for at in 0..5 {
    expect ladder.apply(:topple(at)) and ladder.apply(:swing(at, half_turn))
    if at == 0 {
      expect centers(ladder) == [(0, 0), (0, -9), (103, -9), (206, -9), (309, -9)]
    }

    if at == 1 {
      expect centers(ladder) == [(0, 0), (103, 0), (103, 9), (206, 9), (309, 9)]
    }
  }

  expect centers(ladder) == hanging
}

test "no block jumps when a hinge switches edges, or cuts into another, however waves overlap" {
  var toy = Toy(7)
  _ = toy.apply(:pinch(each(0, 4)))
  for _ in 0..3 { toy.tip() }
  while toy.is_moving() {
    earlier = poses(toy.ladder)
    _ = toy.advance(4.0)
    now = poses(toy.ladder)
    for at, pose in now {
      expect (pose.center.y - earlier[at].center.y).hypot(pose.center.z - earlier[at].center.z)
        < 9.0
      expect now[..at].all(other => not cuts_into(pose, other) and not cuts_into(other, pose))
    }
  }
}

type Session = List<(Play, u8)> where it.size <= 12

test "no block jumps or cuts into another in any play, and at rest they hang in order" (
  length: Length,
  session: Session,
) {
  var toy = Toy(length)
  for (step, pause) in session {
    play(edit toy, step)
    watch(edit toy, Int(pause) * 2)
    if toy.ladder.is_at_rest() {
      expect centers(toy.ladder) == List.filled_by(toy.ladder.blocks.size, at => (103 * at, 0))
    }
  }
}

test "the last block moves fast but doesn't jump when a hand and three waves all pull on it" {
  var toy = Toy(9)
  for _ in 0..3 {
    toy.tip()
    watch(edit toy, 912)
  }

  toy.hold_top(0)
  watch(edit toy, 4)
  toy.hold_top(half_turn)
  watch(edit toy, 500)
}

// A block may move only as far as the turning of it and those above can carry it. A block's two
// hinges are at most 104 apart, so each degree is worth 1.82.
fn watch(edit toy: Toy, ms: Int) {
  for _ in 0..ms {
    earlier = poses(toy.ladder)
    _ = toy.advance(1.0)
    now = poses(toy.ladder)
    var reach = 0.001
    for at, pose in now {
      was = earlier[at]
      degrees = (pose.tilt - was.tilt).abs()
      reach += 1.82 * degrees
      expect degrees < 1.25
      expect (pose.center.y - was.center.y).hypot(pose.center.z - was.center.z) < reach
      expect now[..at].all(other => not cuts_into(pose, other) and not cuts_into(other, pose))
    }
  }
}

// Whether the middle or either end of one block is inside the other.
fn cuts_into(one: Pose, other: Pose) -> Bool {
  (sin, cos) = (other.tilt.to_radians().sin(), other.tilt.to_radians().cos())
  [-50.0, 0.0, 50.0].any(along => {
    point = one.point(along, 0.0)
    (y, z) = (point.y - other.center.y, point.z - other.center.z)
    (y * cos - z * sin).abs() < 50.0 and (y * sin + z * cos).abs() < 4.5
  })
}
