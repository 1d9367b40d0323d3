import ./block { half_turn }
import ./toy { Toy }

fn centers(ladder: Ladder) -> List<(Int, Int)> {
  poses(ladder).map(pose => (whole(pose.center.y), whole(pose.center.z)))
}

fn whole(length: F64) -> Int { length.round().to_int_clamped() }

test "a tip lifts every block by one place, and the wave drops each one back" {
  var ladder = Ladder(5)
  hanging: List<(Int, Int)> = [(0, 0), (103, 0), (206, 0), (309, 0), (412, 0)]
  expect centers(ladder) == hanging
  for at in 0..5 {
    expect ladder.apply(:topple(at)) and ladder.apply(:swing(at, half_turn))
    if at == 0 {
      expect centers(ladder) == [(0, 0), (0, -9), (103, -9), (206, -9), (309, -9)]
    }

    if at == 1 {
      expect centers(ladder) == [(0, 0), (103, 0), (103, 9), (206, 9), (309, 9)]
    }
  }

  expect centers(ladder) == hanging
}

test "no block jumps when a hinge switches edges, or cuts into another, however waves overlap" {
  var toy = Toy(7)
  _ = toy.apply(:pinch(each(0, 4)))
  for _ in 0..3 { toy.tip() }
  while toy.is_moving() {
    earlier = poses(toy.ladder)
    _ = toy.advance(4.0)
    now = poses(toy.ladder)
    for at, pose in now {
      expect (pose.center.y - earlier[at].center.y).hypot(pose.center.z - earlier[at].center.z)
        < 9.0
      expect now[..at].all(other => not cuts_into(pose, other) and not cuts_into(other, pose))
    }
  }
}

// Whether the middle or either end of one block is inside the other.
fn cuts_into(one: Pose, other: Pose) -> Bool {
  (sin, cos) = (other.tilt.to_radians().sin(), other.tilt.to_radians().cos())
  [-50.0, 0.0, 50.0].any(along => {
    point = one.point(along, 0.0)
    (y, z) = (point.y - other.center.y, point.z - other.center.z)
    (y * cos - z * sin).abs() < 50.0 and (y * sin + z * cos).abs() < 4.5
  })
}
