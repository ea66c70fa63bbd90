// Runs the table of moves. Nothing here can see the screen: a tick takes the state, the table and
// the buttons that were pressed, and nothing else.
import ./state { Cell, Condition, Sides, State, Value, pace_cell }

pub type Event = beat | press(button: Size)

pub table Operator | symbol: Str {
  set              | "="
  add              | "+="
  subtract         | "-="
  combine          | "or="
  mask             | "and="
  shift_left       | "<<="
  shift_right      | ">>="
}

pub type Action = change(Cell, Operator, Value) | roll(Cell, Sides) | caught | missed | stop

pub data Move { event: Event, conditions: List<Condition>, actions: List<Action> }

pub data Tally { catches: Int = 0, misses: Int = 0 }

// A designer's cell is a byte, and wraps around as the chip's would. The pace stops at 0 and 255,
// or a game that kept speeding up would suddenly crawl.
fn change_cell(edit state: State, cell: Cell, operator: Operator, value: Value) {
  // Reading the two bytes once, above the `if`, is slower.
  if cell == pace_cell {
    state.set(cell, operator.saturating(state.bytes[cell], state.value(value)))
  } else {
    state.set(cell, operator.wrapping(state.bytes[cell], state.value(value)))
  }
}

fn Operator.wrapping(self, byte: u8, value: u8) -> u8 {
  match self {
    :set => value
    :add => byte +% value
    :subtract => byte -% value
    :combine => byte | value
    :mask => byte & value
    :shift_left => if value < 8 { byte <<% value } else { 0 }
    :shift_right => if value < 8 { byte >> value } else { 0 }
  }
}

fn Operator.saturating(self, byte: u8, value: u8) -> u8 {
  match self {
    :add => byte.saturating_add(value)
    :subtract => byte.saturating_sub(value)
    // A shift of 8 already takes any byte but 0 past the end.
    :shift_left => u8(min(Int(byte) << min(value, 8), 255))
    :set | :combine | :mask | :shift_right => @wrapping(byte, value)
  }
}

spec fn changes_pace_only_by(actions: [Action], operators: [Operator]) -> Bool {
  every action in actions {
    match action {
      :change(cell, operator, _) => cell != pace_cell or operators.has(operator)
      :roll(cell, _) => cell != pace_cell
      :caught | :missed | :stop => true
    }
  }
}

// Returns whether the moves below this one should still be tried.
fn make_move(edit state: State, actions: [Action], edit tally: Tally) -> Bool {
  claim state.lives() + tally.misses == old state.lives() + old tally.misses
  claim state.lives() <= old state.lives()
  claim if not actions.has(:missed) { state.lives() == old state.lives() }
  claim if old state.is_over() { state == old state and tally == old tally }

  // A game that speeds up never gets slower, and one that slows down never gets faster.
  claim if changes_pace_only_by(actions, [:subtract]) {
    state.bytes[pace_cell] <= old state.bytes[pace_cell]
  }

  claim if changes_pace_only_by(actions, [:add, :shift_left]) {
    state.bytes[pace_cell] >= old state.bytes[pace_cell]
  }

  for action in actions {
    match action {
      // As an `if` before the match, this makes a table of changes a few percent slower.
      _ if state.is_over() => return false
      :change(cell, operator, value) => change_cell(edit state, cell, operator, value)
      :roll(cell, sides) => {
        rolled = state.roll(sides)
        state.set(cell, rolled)
      }
      :caught => {
        state.add_point()
        tally.catches += 1
      }
      :missed => {
        state.lose_life()
        tally.misses += 1
      }
      :stop => return false
    }
  }

  true
}

spec fn can_miss(moves: [Move], event: Event) -> Bool {
  any move in moves { move.event == event and move.actions.has(:missed) }
}

// Tries the event's moves from the top. Each sees what those above it have done.
fn handle(edit state: State, moves: [Move], event: Event, edit tally: Tally) {
  claim state.lives() + tally.misses == old state.lives() + old tally.misses
  claim state.lives() <= old state.lives()
  claim if not can_miss(moves, event) { state.lives() == old state.lives() }
  claim if old state.is_over() { state == old state and tally == old tally }

  // A move is only made for its own event, and when all of its conditions hold.
  claim before make_move(now, actions, _) {
    any move in moves {
      move.event == event and move.actions == actions and now.meets(move.conditions)
    }
  }

  for move in moves {
    if move.event == event and state.meets(move.conditions) {
      if not make_move(edit state, move.actions, edit tally) { return }
    }
  }
}

// The presses come before the beat, so a press at the last moment still counts.
pub fn tick(edit state: State, moves: [Move], buttons: [Size]) -> Tally {
  // Each miss costs exactly one life, and nothing else costs or gives one.
  claim result.misses >= 0 and state.lives() == old state.lives() - result.misses
  claim if result.misses > 0 {
    can_miss(moves, :beat) or any button in buttons { can_miss(moves, :press(button)) }
  }

  claim if old state.is_over() { state == old state and result == Tally {} }

  var tally = Tally {}
  for button in buttons { handle(edit state, moves, :press(button), edit tally) }
  if not state.is_over() and state.count_tick() { handle(edit state, moves, :beat, edit tally) }
  tally
}
