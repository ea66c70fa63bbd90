const hand = 7
const ball = 8

fn on(event: Event, take conditions: List<Condition>, take actions: List<Action>) -> Move {
  Move { event, conditions, actions }
}

// The ball is at 1, and the button moves the hand there.
fn catching() -> List<Move> {
  [
    on(:press(0), [], [:change(hand, :set, :number(1))]),
    on(:beat, [], [:change(ball, :set, :number(1))]),
    on(:beat, [:compare(:cell(hand), :equal, :cell(ball))], [:caught, :stop]),
    on(:beat, [], [:missed]),
  ]
}

test "a press on the beat's own tick still catches" {
  var state = State.new(3, 2, 1)
  expect tick(edit state, catching(), []) == Tally {}
  expect tick(edit state, catching(), [0]) == Tally { catches: 1 }
  expect (state.lives(), state.score()) == (3, 1)
}

test "another button doesn't" {
  var state = State.new(3, 1, 1)
  expect tick(edit state, catching(), [1]) == Tally { misses: 1 }
  expect (state.lives(), state.score()) == (2, 0)
}

test "the game stops at its last life, even partway through a move" {
  var state = State.new(2, 1, 1)
  moves = [on(:beat, [], [:caught, :missed, :missed, :missed, :caught]), on(:beat, [], [:caught])]
  expect tick(edit state, moves, []) == Tally { catches: 1, misses: 2 }
  before = state
  expect tick(edit state, moves, [0]) == Tally {}
  expect state == before
}

test "each operator, at the edges of a byte" {
  expect Operator.all.map(operator => operator.wrapping(0x81, 1))
    == [1, 0x82, 0x80, 0x81, 1, 2, 0x40]
  expect Operator.all.map(operator => operator.wrapping(3, 255)) == [255, 2, 4, 255, 3, 0, 0]
}

test "a roll lands below its sides" (sides: Sides, seed: u16) {
  var state = State.new(1, 1, seed | 1)
  _ = tick(edit state, [on(:beat, [], [:roll(ball, sides)])], [])
  expect state.bytes[ball] < sides
}

test "the score counts the catches of any table" (moves: List<Move>, ticks: List<List<Size>>) {
  var state = State.new(3, 1, 1), catches = 0
  for buttons in ticks { catches += tick(edit state, moves, buttons).catches }
  expect state.score() == catches % 10_000
}

// The plain version of an operator works in whole numbers, which may not fit in a byte.
fn plain_operation(symbol: Str, cell: Int, value: Int) -> Int {
  match symbol {
    "=" => value
    "+=" => cell + value
    "-=" => cell - value
    "or=" => cell | value
    "and=" => cell & value
    "<<=" => cell * 2.pow(min(value, 20))
    ">>=" => cell / 2.pow(min(value, 20))
    else => panic("README.md has no such operator")
  }
}

test "each operator does what its symbol says, and a cell wraps but the pace stops" (start: u8) {
  for operator in Operator.all {
    for value in 0..256 {
      var state = State.new(1, start, 1)
      state.set(hand, start)
      changes = [hand, pace_cell].map(cell => Action.change(cell, operator, :number(u8(value))))
      _ = tick(edit state, [on(:press(0), [], changes)], [0])
      whole = plain_operation(operator.symbol, start, value)
      expect state.bytes[hand] == whole.floor_mod(256)
      expect state.bytes[pace_cell] == whole.clamp(0, 255)
    }
  }
}

// The plain version of the table has one cell, and few enough values that conditions often hold.
type Small = u8 where it <= 3
type PlainEvent = beat | left | right
type PlainAction = add(Small) | set_pace(Small) | caught | missed | stop
data PlainMove { event: PlainEvent, unless_cell_is: List<Small>, actions: List<PlainAction> }
data PlainGame { lives: Int = 9, score: Int = 0, timer: Int = 0, pace: Int = 2, cell: Int = 0 }

fn PlainGame.handle(edit self, moves: [PlainMove], event: PlainEvent) {
  for move in moves {
    if move.event != event or move.unless_cell_is.has(u8(@cell)) { continue }
    for action in move.actions {
      if @lives == 0 { return }
      match action {
        :add(amount) => @cell = (@cell + amount) % 4
        :set_pace(pace) => @pace = pace
        :caught => @score += 1
        :missed => @lives -= 1
        :stop => return
      }
    }
  }
}

fn PlainGame.tick(edit self, moves: [PlainMove], buttons: [Bool]) {
  for is_right in buttons {
    @handle(moves, if is_right { :right } else { :left })
  }

  if @lives == 0 { return }
  @timer += 1
  if @timer >= @pace {
    @timer = 0
    @handle(moves, :beat)
  }
}

fn PlainMove.real(self) -> Move {
  var actions = List<Action>()
  for action in @actions {
    match action {
      :add(amount) =>
        actions.extend([:change(hand, :add, :number(amount)), :change(hand, :mask, :number(3))])
      :set_pace(pace) => actions.push(:change(pace_cell, :set, :number(pace)))
      :caught => actions.push(:caught)
      :missed => actions.push(:missed)
      :stop => actions.push(:stop)
    }
  }

  Move {
    event: if @event is :beat { :beat } else { :press(Int(@event is :right)) },
    conditions: @unless_cell_is.map(
      value => Condition.compare(:cell(hand), :unequal, :number(value))
    ),
    actions,
  }
}

test "any table plays as a plain version does" (moves: List<PlainMove>, ticks: List<List<Bool>>) {
  real_moves = moves.map(move => move.real())
  var real = State.new(9, 2, 1), plain = PlainGame {}
  for buttons in ticks {
    before = plain
    plain.tick(moves, buttons)
    tally = tick(edit real, real_moves, buttons.map(is_right => Size(Int(is_right))))
    expect tally
      == Tally { catches: plain.score - before.score, misses: before.lives - plain.lives }
    expect (real.lives(), real.score()) == (plain.lives, plain.score % 10_000)
    expect real.bytes[5..8] == [u8(plain.timer), u8(plain.pace), u8(plain.cell)]
  }
}
