// The three tickets: where each one is, and the button that tucks, fetches or finds it.
import ./hand
import ./place { place_of }
import ./ribbon { Ribbon, Ticket }
import ./show

// The ticket that has been picked up, and is waiting for a ribbon to be chosen.
pub var in_hand: Ticket? = none

// The focus goes to the first ribbon, so that one can be chosen from the keyboard.
action pick_up(ticket: Ticket) {
  restart if running

  @in_hand = ticket
  await next_draw()
  Window.focus_match(".vacancy", 0)
}

// The lit ribbons go too, so the focus returns to the ticket's button, unless it has moved on to
// some other control.
pub fn put_away() {
  ticket = @in_hand.take() else return
  has_moved_on = Window.find("button:not(.vacancy), input, dialog *", "").any(found => found.1)
  if not has_moved_on { Window.focus("errand-{ticket.name}") }
}

// While a ticket is in hand, the caption is about that, and can't give the score.
task put_away_on_solving {
  run while show.is_solved

  put_away()
}

pub fn tuck(ticket: Ticket, ribbon: Ribbon) {
  show.make_move(:tuck(ticket, ribbon))
  if not show.ladder.tucked.has(ticket) { return }
  @in_hand = none

  // The ribbon's button is about to go, and a tip is what comes next.
  Window.focus("tip")
}

table Errand | verb: Str {
  pick_up    | "Tuck"
  put_away   | "Put away"
  pull       | "Pull out"
  find       | "Find"
}

fn errand_for(ticket: Ticket) -> Errand {
  if @in_hand == ticket { return :put_away }
  if not show.ladder.tucked.has(ticket) { return :pick_up }
  if show.ladder.allows(:pull(ticket)) { :pull } else { :find }
}

fn run(errand: Errand, ticket: Ticket) {
  match errand {
    :pick_up => pick_up(ticket)
    :put_away => put_away()
    :pull => show.make_move(:pull(ticket))
    :find => {
      hand.open_hand()
      show.find(ticket)
    }
  }

  if errand is :pick_up | :find { bring_ribbons_into_sight() }
}

// The ladder may have been turned round, and a very small window may have scrolled past it.
fn bring_ribbons_into_sight() {
  show.face_the_audience()
  Window.scroll_into_view("stage")
}

pub view TicketBooth() {
  <ul class="booth">
    for ticket in Ticket.all {
      errand = errand_for(ticket)
      <li class.in-hand={@in_hand == ticket}>
        <Stub ticket={ticket}/>
        <span class="whereabouts">
          if @in_hand == ticket { "In your hand" } else { {place_of(show.ladder, ticket).words()} }
        </span>
        <button
          id="errand-{ticket.name}"
          class="small"
          aria-label="{errand.verb} the {ticket.name} ticket"
          on.click={run(errand, ticket)}
        >
          {errand.verb}
        </button>
      </li>
    }
  </ul>
}

pub view Stub(ticket: Ticket) {
  <svg class="stub {ticket.name}" viewBox="0 0 52 30" aria-hidden="true">
    <path d="M1 1h50v10a4 4 0 0 0 0 8v10H1V19a4 4 0 0 0 0-8z"/>
    <rect x="7.5" y="4" width="37" height="22" rx="2"/>
    <text x="26" y="14">"ADMIT"</text>
    <text x="26" y="23">"ONE"</text>
  </svg>
}
