import ./clatter
import ./fingers
import ./keys
import ./playbill { Masthead, Playbill }
import ./prompter
import ./stage { Stage }

// Nothing is saved but the sound setting, so a reload starts afresh.
claim never uses Storage.set except [clatter.toggle]

view Page() {
  <main
    class="theater light"
    // A mouse may start sound as it's pressed, but a finger only as it lifts.
    on.pointerdown={if not event.touch { clatter.wake() }}
    on.pointerup={
      clatter.wake()
      fingers.lift(event)
    }
    on.touchstart={fingers.land(event.handle)}
    on.keydown={keys.press(event)}
  >
    <Masthead/>
    <Stage/>
    <Playbill/>
  </main>
}
