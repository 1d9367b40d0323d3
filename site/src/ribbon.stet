// The ribbons that make up each hinge, and the tickets that can be tucked under them.
import ./block { Face }
import ./hinge { Edge, inner_face }

pub type Ticket = gold | rose | mint

// Left and right are as the audience sees them.
pub type Strand = left | middle | right

pub data Ribbon { hinge: Int, strand: Strand }

// A ribbon lies on the inside of its hinge, whichever of the two blocks it's on.
pub fn Ribbon.face(self) -> Face { inner_face(@hinge) }

// The position of the block that the ribbon lies along. Inside a folded hinge the middle ribbon
// crosses the outer two, so they trade blocks whenever the hinge opens on its other edge.
pub fn Ribbon.block(self, edge: Edge) -> Int {
  if lies_on_lower(@strand, edge) { @hinge + 1 } else { @hinge }
}

table lies_on_lower(strand: Strand, edge: Edge) -> Bool {
  :middle | :foot => true
  :middle | :head => false
  _       | :foot => false
  _       | :head => true
}
