// The help, which explains the trick and lists the keys.
import widgets/dialog
import widgets/shortcuts
import ./keys

pub view Secret() {
  var is_open = false

  <button class="link opener" on.click={@is_open = true}>"How is it done?"</button>
  if @is_open {
    <dialog.Dialog class="secret" aria-label="How it's done" on.close={@is_open = false}>
      <h2 tabindex="-1" autofocus>"How it's done"</h2>
      <p>
        <strong>"The tumble. "</strong>
        "Three ribbons join each block to the next. While two blocks are folded flat together, "
        "they can open on either edge. So each block that lands sets the next one free to fall, "
        "and none of them ever leaves its place in line."
      </p>
      <p>
        <strong>"The ticket. "</strong>
        "When a hinge opens on its other edge, its ribbons cross to the other block and end up "
        "on the far side. A ticket goes where its ribbon goes. If you lose one, Find takes off the "
        "pegs and brings it to the front."
      </p>
      <p>
        <strong>"The puzzles. "</strong>
        "Match the poster, and let everything stop. Each peg on or off, block, tuck, pull, outfit "
        "and tip is one move. Par earns three stars, and up to two over earns two. Pegs and the "
        "outfit on the back don't have to match."
      </p>
      <shortcuts.Sheet class="keys" commands={keys.commands}/>
      <footer>
        <button class="primary" on.click={@is_open = false}>"Back to the show"</button>
      </footer>
    </dialog.Dialog>
  }
}
