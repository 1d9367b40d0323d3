// The bill beside the stage, which has the title and the rest of the controls.
import icons { Icon }
import ./box_office { BoxOffice }
import ./clatter
import ./ladder { fewest_blocks }
import ./secret { Secret }
import ./show
import ./ticket_booth { TicketBooth }
import ./wardrobe { Wardrobe }

pub view Masthead() {
  <header class="masthead" class.in-puzzle={show.puzzle is not none}>
    <p class="billing">"Twice nightly, in wood and ribbon"</p>
    <h1>"The " <em>"Quick Change"</em> " Ladder"</h1>
    <BoxOffice/>
  </header>
}

pub view Playbill() {
  <div class="playbill">
    <Act title="Build it taller"><Length/></Act>
    <Act title="Pinch a block"><Pegs/></Act>
    <Act title="Make a ticket vanish" class="pictured"><TicketBooth/></Act>
    <Act title="Choose the next outfit" class="pictured"><Wardrobe/></Act>
    <Act title="Look closer"><Viewing/></Act>
    <Secret/>
  </div>
}

view Act(title: Str, children: view(), ...section) {
  <section class="act" ...>
    <h2>{title}</h2>
    children()
  </section>
}

view Length() {
  live count = show.ladder.blocks.size
  live can_remove = show.ladder.allows(:remove_block)

  <div class="stepper">
    <button
      class="icon"
      aria-label="Remove a block"
      aria-disabled={not @can_remove}
      on.click={show.make_move(:remove_block)}
    >
      <Icon name={icons.minus}/>
    </button>
    <output class="length">"{@count} blocks"</output>
    <button
      class="icon"
      aria-label="Add a block"
      aria-disabled={not show.ladder.allows(:add_block)}
      on.click={show.make_move(:add_block)}
    >
      <Icon name={icons.plus}/>
    </button>
  </div>
  if @count > fewest_blocks and not @can_remove {
    <small>"The last block stays on while its ribbons hold a ticket."</small>
  }
}

view Pegs() {
  <div class="pegs">
    for at, block in show.ladder.blocks {
      if at == 0 { continue }
      <button
        aria-label="Pinch block {block.number}"
        aria-pressed={block.is_pinched}
        on.click={show.toggle_pinch(at)}
      >
        {block.number}
      </button>
    }
  </div>
}

view Viewing() {
  <label class="setting turntable">
    "Turn"
    <input
      type="range"
      min="-180"
      max="180"
      step="2"
      value={show.yaw}
      on.input={show.turn_to(value)}
    />
  </label>
  <label class="setting">
    <input
      type="checkbox"
      role="switch"
      checked={show.is_slow}
      on.change={show.toggle_slow_motion()}
    />
    "Slow motion"
  </label>
  <label class="setting">
    <input type="checkbox" role="switch" checked={clatter.is_on} on.change={clatter.toggle()}/>
    "Sound"
  </label>
}
