// The toy theater that the ladder hangs in.
import ./narration
import ./rig { Rig }
import ./show
import ./ticket_booth

const yaw = -24.0

pub view Stage() {
  <section class="stage" id="stage" aria-label="Stage">
    <div class="scene">
      <div class="spotlight"><Rig yaw={yaw}/></div>
    </div>
    <div class="curtain left"></div>
    <div class="curtain right"></div>
    <div class="valance"></div>
    <Apron/>
  </section>
}

view Apron() {
  live caption = match ticket_booth.in_hand {
    some(ticket) => narration.while_tucking(show.ladder, ticket)
    none => show.caption
  }

  <footer class="apron">
    <div class="words">
      <p class="headline" role="status">{@caption.headline}</p>
      <p class="hint">{@caption.hint}</p>
    </div>
    <button id="tip" class="tip" aria-disabled={show.is_backed_up} on.click={show.tip()}>
      "Tip the top"
    </button>
  </footer>
}
