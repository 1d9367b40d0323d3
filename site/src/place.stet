// Where a ticket is, as the booth and the posters tell it. Blocks go by their numbers here.
import ./ladder { Ladder }
import ./ribbon { Strand, Ticket }

pub type Place =
  | pocket
  | front(block: Int, strand: Strand)
  | back(block: Int, strand: Strand)
  | midair(block: Int, strand: Strand)
  // Inside the fold between this block and the next, under any of its ribbons.
  | shut(block: Int)

pub fn place_of(ladder: Ladder, ticket: Ticket) -> Place {
  claim (result == :pocket) == not ladder.tucked.has(ticket)
  claim (result is :front(_, _)) == ladder.allows(:pull(ticket))

  ribbon = ladder.tucked.get(ticket) else return :pocket
  hinge = ladder.hinge(ribbon.hinge)
  if hinge.is_folded() { return :shut(hinge.upper.number) }
  block = ladder.blocks[ladder.block_under(ribbon)]
  if block.shows(ribbon.face()) { return :front(block.number, ribbon.strand) }
  if block.shows(ribbon.face().other()) { return :back(block.number, ribbon.strand) }
  :midair(block.number, ribbon.strand)
}

pub fn Place.words(self) -> Text {
  match self {
    :pocket => "In your pocket"
    :front(block, strand) => "Front of block {block}, {strand.name} ribbon"
    :back(block, strand) => "Back of block {block}, {strand.name} ribbon"
    :midair(block, strand) => "In midair on block {block}, {strand.name} ribbon"
    :shut(block) => "Shut between blocks {block} and {block + 1}"
  }
}
