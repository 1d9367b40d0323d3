// A puzzle's poster as it stands on stage, with the count, and a tick for whatever matches.
import icons { Icon }
import ./portrait { Portrait }
import ./poster { Run }
import ./puzzle { Puzzle }
import ./ribbon { Ticket }
import ./show
import ./ticket_booth { Stub }

pub view Billboard(puzzle: Puzzle, count: Int) {
  live poster = puzzle.poster()

  <section class="billboard" aria-label="Poster">
    <h2>{puzzle.title}</h2>
    <p class="tally" role="status">
      <span>"Moves " <strong>{count}</strong></span>
      " "
      <span>"Par " <strong>{puzzle.par}</strong></span>
    </p>
    <div class="pose" style.--blocks={@poster.outfits.size}>
      <Portrait puzzle={puzzle} ticked={@poster.blocks_matched(show.ladder)}/>
      <ul class="runs">
        for run in @poster.runs() {
          <Want is_met={@poster.matches_run(show.ladder, run)} style.flex-grow={run.to - run.from}>
            <small>"{blocks_of(run)} "</small>
            <strong>{run.outfit.title}</strong>
          </Want>
        }
      </ul>
    </div>
    <ul class="small-print">
      <Want is_met={@poster.matches_length(show.ladder)}>"{@poster.outfits.size} blocks"</Want>
      for ticket in Ticket.all {
        <Want is_met={@poster.matches_ticket(show.ladder, ticket)} ticket={ticket}>
          <strong>"{ticket.name}: "</strong>
          {@poster.place(ticket).words()}
        </Want>
      }
    </ul>
  </section>
}

view Want(is_met: Bool, children: view(), ticket: Ticket? = none, ...li) {
  <li class="want" class.met={is_met} ...>
    <span class="mark" role="img" aria-label={if is_met { "Matches" } else { "Not yet" }}>
      if is_met { <Icon name={icons.check}/> }
    </span>
    if ticket is some(shown) { <span class="sample"><Stub ticket={shown}/></span> }
    <span class="wording">children()</span>
  </li>
}

fn blocks_of(run: Run) -> Text {
  match run.to - run.from {
    1 => "{run.to}"
    2 => "{run.from + 1} and {run.to}"
    else => "{run.from + 1} to {run.to}"
  }
}
