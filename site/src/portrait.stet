// The picture on a poster. It draws the ladder pulled straight, so that a block that would be
// inside a fold shows too.
import icons { Icon }
import ./painting { Painting }
import ./puzzle { Puzzle }
import ./ribbon { Ticket }
import ./ticket_booth { Stub }

// `ticked` has the positions of the blocks to mark as matching.
pub view Portrait(puzzle: Puzzle, ticked: [Int]) {
  live poster = puzzle.poster()

  <div class="portrait" role="img" aria-label="The pose for {puzzle.title}">
    for at, outfit in @poster.outfits key at {
      <div class="panel" class.creased={at > 0 and outfit != @poster.outfits[at - 1]}>
        <Painting outfit={outfit} face={puzzle.face_in_solution(at)} at={at}/>
        if ticked.has(at) {
          <span class="tick tick-{at + 1}"><Icon name={icons.check}/></span>
        }
      </div>
    }
    for ticket in Ticket.all {
      match @poster.place(ticket) {
        :front(block, strand) => <Pinned ticket={ticket} block={block} class="front {strand.name}"/>
        :back(block, strand) => <Pinned ticket={ticket} block={block} class="back {strand.name}"/>
        :shut(block) => <Pinned ticket={ticket} block={block} class="shut"/>
        :pocket | :midair(_, _) => {}
      }
    }
  </div>
}

view Pinned(ticket: Ticket, block: Int, ...div) {
  <div class="pinned" style.--block={block} ...><Stub ticket={ticket}/></div>
}
