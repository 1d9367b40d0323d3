// Chooses what's painted on the ladder's back, by hand or by the parade, and says when an outfit
// has to wait.
import ./outfit { Outfit }
import ./show

pub view Wardrobe() {
  live on_stage = show.ladder.outfit_on_stage()
  live next = show.ladder.next_outfit()
  live is_puzzle = show.ladder.is_puzzle

  <div class="wardrobe">
    for choice in Outfit.all {
      is_worn = @on_stage == choice
      <button
        class="plain"
        aria-label={choice.title}
        aria-pressed={@next == choice}
        aria-disabled={is_worn}
        on.click={show.make_move(:choose(choice))}
      >
        <img src="/art/{choice.name}.svg" alt=""/>
        if is_worn { "On stage" } else { {choice.title} }
      </button>
    }
  </div>
  <div class="parade">
    <label>
      <input
        type="checkbox"
        role="switch"
        checked={show.ladder.is_parading()}
        disabled={@is_puzzle}
        on.change={show.make_move(:switch_parade)}
      />
      "Costume parade"
    </label>
    if show.ladder.outfit_to_paint() is some(choice) {
      <small class="waiting" role="status">
        "The {choice.title} goes on once the ladder is at rest."
      </small>
    } else if @is_puzzle {
      <small>"For free play only."</small>
    }
  </div>
}
