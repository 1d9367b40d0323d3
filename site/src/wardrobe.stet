// Chooses what's painted on the ladder's back, and says when a choice has to wait.
import ./outfit { Outfit }
import ./show

pub view Wardrobe() {
  live on_stage = show.ladder.outfit_on_stage()
  live next = show.ladder.next_outfit()

  <div class="wardrobe">
    for choice in Outfit.all {
      is_worn = @on_stage == choice
      <button
        class="plain"
        aria-label={choice.title}
        aria-pressed={@next == choice}
        aria-disabled={is_worn}
        on.click={show.attempt(:choose(choice))}
      >
        <img src="/art/{choice.name}.svg" alt=""/>
        if is_worn { "On stage" } else { {choice.title} }
      </button>
    }
  </div>
  if show.ladder.waiting is some(choice) {
    <small class="waiting" role="status">
      "The {choice.title} goes on once the ladder is at rest."
    </small>
  }
}
