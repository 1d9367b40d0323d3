// The keyboard shortcuts. One list feeds both the keys and the help.
import widgets/shortcuts { Command }
import ./clatter
import ./show
import ./ticket_booth

pub type Cue = tip | flurry | add | remove | parade | slow | mute | put_away

pub const commands: List<Command<Cue>> = [
  Command { id: :tip, label: "Tip the top", keys: "t" },
  Command { id: :flurry, label: "Send three waves", keys: "w" },
  Command { id: :add, label: "Add a block", keys: "a" },
  Command { id: :remove, label: "Remove a block", keys: "r" },
  Command { id: :parade, label: "Costume parade", keys: "p" },
  Command { id: :slow, label: "Slow motion", keys: "s" },
  Command { id: :mute, label: "Sound on or off", keys: "m" },
  Command { id: :put_away, label: "Put a ticket away", keys: "escape" },
]

var listener = shortcuts.Listener()

pub fn press(event: KeyEvent) {
  clatter.wake()
  cue = @listener.press(event, commands) else return

  // A held key goes on tipping or building, but flips a switch only once.
  if event.repeat and cue is :parade | :slow | :mute { return }
  match cue {
    :tip => show.tip()
    :flurry => show.send_three_waves()
    :add => show.make_move(:add_block)
    :remove => show.make_move(:remove_block)
    :parade => show.make_move(:switch_parade)
    :slow => show.toggle_slow_motion()
    :mute => clatter.toggle()
    :put_away => ticket_booth.put_away()
  }
}
