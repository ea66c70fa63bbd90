// Runs the game, the driver and the crystals together. The game lights the glass, and nothing comes
// back the other way.
import ./crystal
import ./design { Design }
import ./game { Move, Tally }
import ./glass { Glass }
import ./presses { Script }
import ./state { State }
import ./wiring { Wiring }

pub type Handheld { pub readonly state: State, pub readonly glass: Glass }

// What happened in one tick.
pub data Tick { tally: Tally, has_new_picture: Bool, has_moved_crystals: Bool }

// The driver's picture has just those shapes whose conditions hold.
spec fn shows(glass: Glass, plan: Design, state: State) -> Bool {
  glass.lit.size == plan.shapes.size
    and every at, shape in plan.shapes { glass.lit[at] == state.meets(shape.conditions) }
}

pub fn Handheld.new(plan: Design, wires: Wiring) -> Handheld {
  require wires.shapes == plan.shapes.size
  claim result.state == plan.start and shows(result.glass, plan, plan.start)
  claim identical(result.glass.wires, wires)

  var glass = Glass.new(wires, plan.optics)
  light(edit glass, plan, plan.start)
  Handheld { state: plan.start, glass }
}

fn light(edit glass: Glass, plan: Design, state: State) {
  proved require glass.lit.size == plan.shapes.size
  claim shows(glass, plan, state) and glass.darkness == old glass.darkness
  claim identical(glass.wires, old glass.wires)

  glass.show(shape => state.meets(plan.shapes[shape].conditions))
}

// The same tick, in a handheld that has no screen at all.
fn without_screen(take state: State, moves: [Move], buttons: [Size]) -> (State, Tally) {
  tally = game.tick(edit state, moves, buttons)
  (state, tally)
}

// The state of that handheld once it has played the first `ticks` of a script.
pub spec fn screenless_state(start: State, moves: [Move], script: Script, ticks: Int) -> State {
  if ticks <= 0 { return start }
  before = screenless_state(start, moves, script, ticks - 1)
  without_screen(before, moves, script.buttons_at(ticks - 1)).0
}

// Its catches and misses in tick `number`.
pub spec fn screenless_tally(start: State, moves: [Move], script: Script, number: Int) -> Tally {
  before = screenless_state(start, moves, script, number)
  without_screen(before, moves, script.buttons_at(number)).1
}

pub spec fn is_screenless_total(
  total: Tally,
  start: State,
  moves: [Move],
  script: Script,
  ticks: Int,
) -> Bool {
  numbers = range_list(0, ticks)
  total.catches == numbers.sum(number => screenless_tally(start, moves, script, number).catches)
    and total.misses == numbers.sum(number => screenless_tally(start, moves, script, number).misses)
}

fn Handheld.tick(edit self, plan: Design, buttons: [Size]) -> Tick {
  proved require shows(@glass, plan, @state)

  // Whatever the glass shows, it has no say in a catch, a miss or anything else in the game.
  claim (@state, result.tally) == without_screen(old @state, plan.moves, buttons)

  // The crystals follow the picture of the state that this tick leaves.
  claim shows(@glass, plan, @state) and identical(@glass.wires, old @glass.wires)
  claim every shape, target in @glass.targets {
    crystal.is_step(old @glass.darkness[shape], @glass.darkness[shape], target)
  }

  before = @state.without_timer()
  tally = game.tick(edit @state, plan.moves, buttons)
  has_new_picture = @state.without_timer() != before

  // No condition reads the timer, so the picture can be kept when only that has changed.
  prove every shape in plan.shapes {
    if not has_new_picture {
      @state.meets(shape.conditions) == (old @state).meets(shape.conditions)
    }
  }

  if has_new_picture { light(edit @glass, plan, @state) }
  Tick { tally, has_new_picture, has_moved_crystals: @glass.respond() }
}

// Calls `watch` after each tick of the script, with the tick's number. Returns the catches and
// misses of the whole run.
pub fn Handheld.play<E>(
  edit self,
  plan: Design,
  script: Script,
  watch: fn(Int, Tick, Handheld) fails E,
) -> Tally fails E {
  proved require shows(@glass, plan, @state)
  spec start = old @state
  claim if succeeds {
    @state == screenless_state(start, plan.moves, script, script.last_tick + 1)
      and is_screenless_total(result, start, plan.moves, script, script.last_tick + 1)
  }

  claim if succeeds { tell.calls.size == script.last_tick + 1 }
  claim before tell(number, tick, now, _) {
    number == tell.calls.size
      and Handheld.tick.calls.size == number + 1
      and now.state == screenless_state(start, plan.moves, script, number + 1)
      and shows(now.glass, plan, now.state)
      and tick.tally == screenless_tally(start, plan.moves, script, number)
  }

  var buttons = List<Size>(), next_press = 0, total = Tally {}
  for number in 0..script.last_tick + 1 {
    invariant @state == screenless_state(start, plan.moves, script, number)
    invariant is_screenless_total(total, start, plan.moves, script, number)
    invariant shows(@glass, plan, @state)
    invariant tell.calls.size == number and Handheld.tick.calls.size == number
    invariant script.starts_at(number, next_press)

    script.gather(number, edit next_press, edit buttons)
    tick = @tick(plan, buttons)
    total.catches += tick.tally.catches
    total.misses += tick.tally.misses
    tell(number, tick, self, watch)
  }

  total
}

// A claim can't name a callback's calls, so they all go through this.
fn tell<E>(number: Int, tick: Tick, now: Handheld, watch: fn(Int, Tick, Handheld) fails E) fails E {
  watch(number, tick, now)
}
