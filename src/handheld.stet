// Runs the game, the driver and the crystals together. The game lights the glass, and nothing comes
// back the other way.
import ./design { Design }
import ./game { Move, Tally }
import ./glass { Glass }
import ./presses { Script }
import ./state { State }
import ./wiring { Wiring }

pub type Handheld { pub readonly state: State, pub readonly glass: Glass }

// What happened in one tick.
pub data Tick { tally: Tally, has_new_picture: Bool, has_moved_crystals: Bool }

pub fn Handheld.new(plan: Design, wires: Wiring) -> Handheld {
  require wires.shapes == plan.shapes.size

  var glass = Glass.new(wires, plan.optics)
  light(edit glass, plan, plan.start)
  Handheld { state: plan.start, glass }
}

fn light(edit glass: Glass, plan: Design, state: State) {
  glass.show(shape => state.meets(plan.shapes[shape].conditions))
}

// The same tick, in a handheld that has no screen at all.
fn without_screen(take state: State, moves: [Move], buttons: [Size]) -> (State, Tally) {
  tally = game.tick(edit state, moves, buttons)
  (state, tally)
}

fn Handheld.tick(edit self, plan: Design, buttons: [Size]) -> Tick {
  // Whatever the glass shows, it has no say in a catch, a miss or anything else in the game.
  claim (@state, result.tally) == without_screen(old @state, plan.moves, buttons)

  before = @state.without_timer()
  tally = game.tick(edit @state, plan.moves, buttons)
  has_new_picture = @state.without_timer() != before
  if has_new_picture { light(edit @glass, plan, @state) }
  Tick { tally, has_new_picture, has_moved_crystals: @glass.respond() }
}

// Calls `watch` after each tick of the script, with the tick's number.
pub fn Handheld.play<E>(
  edit self,
  plan: Design,
  script: Script,
  watch: fn(Int, Tick, Handheld) fails E,
) fails E {
  var buttons = List<Size>(), next_press = 0
  for number in 0..=script.last_tick {
    buttons.clear()
    while script.presses.get(next_press) is some(press) and press.tick == number {
      buttons.push(press.button)
      next_press += 1
    }

    tick = @tick(plan, buttons)
    watch(number, tick, self)
  }
}
