// The toy theater that the ladder hangs in.
import ./billboard { Billboard }
import ./curtain
import ./narration
import ./ovation { Ovation, Stars }
import ./rig { Rig }
import ./show
import ./side_view { SideView }
import ./ticket_booth

const mirror_yaw = 196.0

pub view Stage() {
  <section class="stage" class.closed={show.is_curtain_closed} id="stage" aria-label="Stage">
    <div class="scene" class.with-poster={show.puzzle is not none}>
      if show.puzzle is some(puzzle) and show.count is some(count) {
        <Billboard puzzle={puzzle} count={count}/>
      }
      <figure class="wing drawing">
        <div class="frame"><SideView/></div>
        <figcaption>"From the side" <small>"Each block just turns over."</small></figcaption>
      </figure>
      <div class="spotlight"><Rig yaw={F64(show.yaw)} is_in_reach={true}/></div>
      <figure class="wing mirror">
        <div class="frame" inert><Rig yaw={mirror_yaw} is_in_reach={false}/></div>
        <figcaption>"From behind" <small>"The next outfit waits upside down."</small></figcaption>
      </figure>
    </div>
    if show.score is some(score) { <Ovation score={score}/> }
    <div class="curtain left"></div>
    <div class="curtain right"></div>
    <div class="valance"></div>
    <Apron/>
  </section>
}

view Apron() {
  live caption = match ticket_booth.in_hand {
    some(ticket) if not show.is_showing => narration.while_tucking(show.ladder, ticket)
    else => show.caption
  }

  <footer class="apron">
    <div class="words">
      <p class="headline" role="status">
        {@caption.headline}
        if @caption.stars is some(count) { <Stars count={count}/> }
      </p>
      <p class="hint">{@caption.hint}</p>
    </div>
    if show.score is some(score) {
      <button
        class="next"
        on.click={
          curtain.change_to(:puzzle(score.puzzle.next()))
          Window.focus("tip")  // This button is about to go.
        }
      >
        "Next puzzle"
      </button>
    }
    <button aria-disabled={show.is_backed_up} on.click={show.send_three_waves()}>
      "Three waves"
    </button>
    <button id="tip" class="tip" aria-disabled={show.is_backed_up} on.click={show.tip()}>
      "Tip the top"
    </button>
  </footer>
}
