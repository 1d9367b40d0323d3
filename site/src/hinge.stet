// The hinge between two blocks. It opens like a book whose spine can be on either edge.
import ./block { Block, Face, half_turn }

// These name the upper block's edges as they are while it shows its first face.
pub type Edge = foot | head

pub data Hinge { upper: Block, lower: Block }

// The lower block moves the spine to the other edge at the moment when it starts to fall.
pub fn Hinge.edge(self) -> Edge {
  if @lower.goal == :first { :foot } else { :head }
}

// The angle between the two blocks, which is 0 when they're folded and a half turn when they hang
// open. Neighbors turn in opposite directions, so their turns add up.
pub fn Hinge.opening(self) -> Int {
  match @edge() {
    :foot => half_turn - @upper.turn - @lower.turn
    :head => @upper.turn + @lower.turn - half_turn
  }
}

// Whether the blocks lie flat together, one of them turned right over and the other not at all.
pub fn Hinge.is_folded(self) -> Bool { (@upper.turn - @lower.turn).abs() == half_turn }

// Whether a wave has reached the upper block, and has yet to reach the lower one.
pub fn Hinge.has_wave(self) -> Bool { @upper.goal != @lower.goal }

// The face of each block that's on the inside when this hinge folds. Hinges count from 0 at the
// top, and fold to alternate sides like an accordion's.
pub fn inner_face(hinge: Int) -> Face {
  if hinge % 2 == 0 { :first } else { :second }
}
