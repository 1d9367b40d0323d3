import ./player { Play, play }
import ./ribbon { Ribbon }

fn act_out(edit theater: Theater, step: Play) {
  match step {
    :tip => theater.perform(:tip)
    :hold(angle) => theater.perform(:hold_top(angle))
    :let_go => theater.perform(:let_go)
    :pinch(at) => theater.perform(:make(:pinch(at)))
    :release(at) => theater.perform(:make(:release(at)))
    :add => theater.perform(:make(:add_block))
    :remove => theater.perform(:make(:remove_block))
    :choose(outfit) => theater.perform(:make(:choose(outfit)))
    :switch_parade => theater.perform(:make(:switch_parade))
    :tuck(ticket, hinge, strand) => theater.perform(:make(:tuck(ticket, Ribbon { hinge, strand })))
    :pull(ticket) => theater.perform(:make(:pull(ticket)))
    :find(ticket) => theater.perform(:find(ticket))
    :wait(time) => _ = theater.advance(F64(time) * 4.0)
    :tip_and_watch => {
      theater.perform(:tip)
      _ = theater.advance(900.0)
    }
  }
}

fn change_to(edit theater: Theater, bill: Bill) {
  theater.close_curtain()
  theater.put_on(bill)
  theater.open_curtain()
}

test "each ladder plays just as a toy would that nothing else had touched" (
  scenes: List<(Bill, List<Play>)>,
) {
  var theater = Theater(), free_toy = Toy(6)
  for (bill, steps) in scenes {
    change_to(edit theater, bill)
    var puzzle_toy = Toy(6, is_puzzle: true)
    edit toy = if bill == :free_play { free_toy } else { puzzle_toy }
    expect theater.toy() == toy
    for step in steps {
      act_out(edit theater, step)
      play(edit toy, step)
      expect theater.toy() == toy
    }
  }
}
