// What lies on a block's face besides paint: ribbons, their tickets, and a peg.
import ./ribbon { Ribbon }
import ./show
import ./ticket_booth { Stub }

pub view Strap(ribbon: Ribbon, is_in_reach: Bool) {
  <div class="strap {ribbon.strand.name}">
    if show.ladder.ticket_under(ribbon) is some(ticket) {
      <button
        class="plain tucked"
        aria-label="Take the {ticket.name} ticket"
        disabled={not is_in_reach or not show.ladder.allows(:pull(ticket))}
        tabindex="-1"
        on.click={show.make_move(:pull(ticket))}
      >
        <Stub ticket={ticket}/>
      </button>
    }
    <div class="ribbon"></div>
    ticket = ticket_booth.in_hand else return
    if is_in_reach and show.ladder.allows(:tuck(ticket, ribbon)) {
      <button
        class="plain vacancy"
        aria-label="Block {show.ladder.block_under(ribbon) + 1}, {ribbon.strand.name} ribbon"
        on.click={ticket_booth.tuck(ticket, ribbon)}
      ></button>
    }
  </div>
}

pub view Peg() {
  <svg class="peg" viewBox="0 0 72 20" aria-hidden="true">
    <path d="M1 6q0-4 5-4h62q3 0 3 3v10q0 3-3 3H6q-5 0-5-4z" fill="#f0cf9a" stroke="#5b3a1c"/>
    <path d="M8 7h18M12 13h12M46 8h20M50 13h13" stroke="#cfa162" stroke-linecap="round"/>
    <path d="M33 1v18M37 1v18M41 1v18" stroke="#6e7686" stroke-width="2.5" stroke-linecap="round"/>
  </svg>
}

// The peg from its side, which is all that shows of it on a block that's caught lying level.
pub view PegJaws() {
  <svg class="jaws" viewBox="0 -16 72 32" aria-hidden="true">
    <path d="M1-4v-6h36l34-5v3L37-4zM1 4v6h36l34 5v-3L37 4z" fill="#f0cf9a" stroke="#5b3a1c"/>
    <circle cx="37" r="4" fill="none" stroke="#8f97a8" stroke-width="2.5"/>
  </svg>
}
