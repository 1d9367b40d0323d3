import ./clatter
import ./keys
import ./playbill { Masthead, Playbill }
import ./press
import ./prompter
import ./scorebook
import ./stage { Stage }

// Nothing is saved but the sound setting and the best scores, so a reload starts free play afresh.
claim never uses Storage.set except [clatter.toggle, scorebook.reconcile]

view Page() {
  <main
    class="theater light"
    on.mount={press.listen()}
    // A mouse may start sound as it's pressed, but a finger only as it lifts.
    on.pointerdown={if not event.touch { clatter.wake() }}
    on.pointerup={clatter.wake()}
    on.keydown={keys.press(event)}
  >
    <Masthead/>
    <Stage/>
    <Playbill/>
  </main>
}
