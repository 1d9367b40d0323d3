// Where the blocks are in space. Every hinge runs from left to right, so a view from the side says
// it all. There, y runs down from the top block's axle, and z runs toward the audience.
import ./block { Block }
import ./hinge { inner_face }
import ./ladder { Ladder }

// Sizes are in the units of the paintings. rig.css gives a block the same ones.
pub const block_height = 100.0
pub const block_depth = 9.0

// From the middle of one hanging block to the middle of the next, which leaves room for the
// ribbons.
pub const pitch = 103.0

pub data Point { y: F64, z: F64 }

// `tilt` is in degrees, and is positive if the block's head has come toward the audience.
pub data Pose { center: Point, tilt: F64 }

// Hangs each block from the one above, by the edge that their hinge is on.
pub fn poses(ladder: Ladder) -> List<Pose> {
  var found: List<Pose> = [Pose { center: Point { y: 0.0, z: 0.0 }, tilt: tilt_of(ladder.top()) }]
  for at in 0..ladder.hinge_count() {
    along = if ladder.hinge(at).edge() == :foot { pitch / 2.0 } else { -pitch / 2.0 }
    out = if inner_face(at) == :first { block_depth / 2.0 } else { -block_depth / 2.0 }
    spine = Pose { center: found[at].point(along, out), tilt: tilt_of(ladder.blocks[at + 1]) }
    found.push(Pose { ..spine, center: spine.point(along, -out) })
  }

  found
}

// The numbers of a run of blocks that are side by side, as they are in a fold.
pub data Level { key first: Int, last: Int, y: F64 }

pub fn levels(hanging: [Pose]) -> List<Level> {
  var found = List<Level>()
  for at, pose in hanging {
    if found.last() is some(above) and pose.center.y - above.y < pitch / 4.0 {
      found[found.size - 1].last = at + 1
    } else {
      found.push(Level { first: at + 1, last: at + 1, y: pose.center.y })
    }
  }

  found
}

// The point that's `along` toward the block's foot, and `out` toward its first face.
fn Pose.point(self, along: F64, out: F64) -> Point {
  (sin, cos) = (@tilt.to_radians().sin(), @tilt.to_radians().cos())
  Point { y: @center.y + along * cos + out * sin, z: @center.z - along * sin + out * cos }
}

// Blocks fall forward and backward by turns.
fn tilt_of(block: Block) -> F64 {
  degrees = F64(block.turn) / 10.0
  if block.number % 2 == 1 { degrees } else { -degrees }
}
