// Chooses what's painted on the face that the next wave will bring round.
import ./outfit { Outfit }
import ./show

pub view Wardrobe() {
  live front = show.ladder.top().goal

  <div class="wardrobe">
    for choice in Outfit.all {
      is_worn = show.paintwork.outfit(@front) == choice
      <button
        class="plain"
        aria-label={choice.title}
        aria-pressed={show.paintwork.outfit(@front.other()) == choice}
        aria-disabled={is_worn}
        on.click={show.paint_back(choice)}
      >
        <img src="/art/{choice.name}.svg" alt=""/>
        if is_worn { "On stage" } else { {choice.title} }
      </button>
    }
  </div>
}
