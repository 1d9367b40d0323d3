// The list of puzzles, and the buttons that lead from one ladder to another.
import widgets/dialog
import ./curtain
import ./ovation { Stars }
import ./portrait { Portrait }
import ./puzzle { Puzzle }
import ./scorebook
import ./show

pub view BoxOffice() {
  var is_list_open = false

  <nav class="box-office" aria-label="Puzzles and free play">
    <button class="small" class.primary={show.puzzle is none} on.click={@is_list_open = true}>
      "Puzzles"
    </button>
    if show.puzzle is some(puzzle) {
      <button class="small" on.click={curtain.change_to(:puzzle(puzzle))}>"Start again"</button>
      <button class="small" on.click={curtain.change_to(:show_me(puzzle))}>"Show me"</button>
      <button
        class="small"
        on.click={
          curtain.change_to(:free_play)
          Window.focus("tip")  // This button is about to go.
        }
      >
        "Free play"
      </button>
    }
  </nav>
  if @is_list_open { <PuzzleList on.close={@is_list_open = false}/> }
}

view PuzzleList(on.close) {
  <dialog.Dialog class="puzzle-list" aria-label="Strike a pose" on.close={on.close()}>
    <h2>"Strike a pose"</h2>
    <p>"Make the ladder match the poster, in as few moves as you can."</p>
    if scorebook.has_failed {
      <p class="alert warning">
        "This browser wouldn't save a score, so it may be lost on a reload."
      </p>
    }
    <ol>
      for puzzle in Puzzle.all {
        <li>
          <button
            class="plain"
            aria-label={puzzle.title}
            aria-describedby="record-{puzzle.name}"
            aria-current={show.puzzle == puzzle}
            autofocus={show.puzzle == puzzle}
            on.click={
              curtain.change_to(:puzzle(puzzle))
              on.close()
            }
          >
            <span class="miniature" style.--blocks={puzzle.poster().outfits.size}>
              <Portrait puzzle={puzzle} ticked={[]}/>
            </span>
            <strong>{puzzle.title}</strong>
            <span class="record" id="record-{puzzle.name}">
              "Par {puzzle.par}"
              if show.bests.get(puzzle) is some(best) {
                " · Best {best} "
                <Stars count={puzzle.stars(best)}/>
              }
            </span>
          </button>
        </li>
      }
    </ol>
    <footer><button on.click={on.close()}>"Back to the show"</button></footer>
  </dialog.Dialog>
}
