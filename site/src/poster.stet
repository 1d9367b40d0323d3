// The pose that a puzzle asks for, and how much of it a ladder matches.
import ./ladder { Ladder }
import ./outfit { Outfit }
import ./place { Place, place_of }
import ./ribbon { Ticket }

pub data Poster {
  // The outfit that each block turns to the audience, from the top down.
  outfits: List<Outfit>,
  gold: Place = :pocket,
  rose: Place = :pocket,
  mint: Place = :pocket,
}

// Neighbors in one outfit, from position `from` up to but not including `to`.
pub data Run { key from: Int, to: Int, outfit: Outfit }

pub fn Poster.place(self, ticket: Ticket) -> Place {
  match ticket {
    :gold => @gold
    :rose => @rose
    :mint => @mint
  }
}

pub fn Poster.runs(self) -> List<Run> {
  var found = List<Run>()
  for at, outfit in @outfits {
    if found.last()?.outfit == outfit {
      found[found.size - 1].to = at + 1
    } else {
      found.push(Run { from: at, to: at + 1, outfit })
    }
  }

  found
}

pub fn Poster.matches_length(self, ladder: Ladder) -> Bool { ladder.blocks.size == @outfits.size }

pub fn Poster.matches_block(self, ladder: Ladder, at: Int) -> Bool {
  outfit_shown(ladder, at) == @outfits[at]
}

pub fn Poster.blocks_matched(self, ladder: Ladder) -> List<Int> {
  List.filled_by(@outfits.size, at => at).filter(at => @matches_block(ladder, at))
}

pub fn Poster.matches_run(self, ladder: Ladder, run: Run) -> Bool {
  every at in run.from..run.to { @matches_block(ladder, at) }
}

pub fn Poster.matches_ticket(self, ladder: Ladder, ticket: Ticket) -> Bool {
  place_of(ladder, ticket) == @place(ticket)
}

pub fn Poster.matches(self, ladder: Ladder) -> Bool {
  // It takes the right number of blocks, each landed with the right outfit toward the audience, and
  // every ticket in its place. Nothing else matters.
  claim result
    == (ladder.blocks.size == @outfits.size
      and (every at, block in ladder.blocks {
        block.shows(block.goal) and ladder.paintwork.outfit(block.goal) == @outfits[at]
      })
      and place_of(ladder, :gold) == @gold
      and place_of(ladder, :rose) == @rose
      and place_of(ladder, :mint) == @mint)

  @matches_length(ladder)
    and (every at in 0..@outfits.size { @matches_block(ladder, at) })
    and Ticket.all.all(ticket => @matches_ticket(ladder, ticket))
}

// This is none for a block that's part way over, or isn't there.
fn outfit_shown(ladder: Ladder, at: Int) -> Outfit? {
  block = try ladder.blocks.get(at)
  if block.is_turning() { none } else { ladder.paintwork.outfit(block.goal) }
}
