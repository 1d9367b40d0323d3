// Keeps the pace of Show me.
import ./show
import ./ticket_booth

// This is how long the ladder stands still before each move, and after the last.
const pause = 1500ms

task give_cues {
  run while show.is_showing and not show.is_moving and not show.is_curtain_closed

  loop {
    await sleep(pause)
    show.show_next_move()

    // Picking a ticket up isn't a move, so the visitor may be holding the one that was just tucked.
    if ticket_booth.in_hand is some(ticket) and show.ladder.tucked.has(ticket) {
      ticket_booth.put_away()
    }
  }
}
