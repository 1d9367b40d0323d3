// The toy theater that the ladder hangs in.
import ./rig { Rig }
import ./show

const yaw = -24.0

pub view Stage() {
  <section class="stage" id="stage" aria-label="Stage">
    <div class="scene">
      <div class="spotlight"><Rig yaw={yaw}/></div>
    </div>
    <div class="curtain left"></div>
    <div class="curtain right"></div>
    <div class="valance"></div>
    <Apron/>
  </section>
}

view Apron() {
  <footer class="apron">
    <div class="words">
      <p class="headline" role="status">{show.caption.headline}</p>
      <p class="hint">{show.caption.hint}</p>
    </div>
    <button class="tip" aria-disabled={show.is_backed_up} on.click={show.tip()}>
      "Tip the top"
    </button>
  </footer>
}
