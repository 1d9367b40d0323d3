// Changes one ladder for another, behind the closed curtain.
import ./hand
import ./show
import ./theater { Bill }
import ./ticket_booth

// This is a little longer than the curtain takes to close in stage.css.
const closing_time = 550ms
const time_closed = 150ms

// If another bill is asked for meanwhile, the later one goes on.
pub action change_to(bill: Bill) {
  restart if running

  empty_hands()
  show.close_curtain()
  await next_draw()
  await sleep(closing_time)
  show.put_on(bill)
  await sleep(time_closed)

  // A press can begin, or a ticket be picked up, while the curtain is closed.
  empty_hands()
  show.open_curtain()
}

fn empty_hands() {
  hand.open_hand()
  ticket_booth.put_away()
}
