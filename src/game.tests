const hand = 7
const ball = 8

fn on(event: Event, take conditions: List<Condition>, take actions: List<Action>) -> Move {
  Move { event, conditions, actions }
}

// The ball is at 1, and the button moves the hand there.
fn catching() -> List<Move> {
  [
    on(:press(0), [], [:change(hand, :set, :number(1))]),
    on(:beat, [], [:change(ball, :set, :number(1))]),
    on(:beat, [:compare(:cell(hand), :equal, :cell(ball))], [:caught, :stop]),
    on(:beat, [], [:missed]),
  ]
}

test "a press on the beat's own tick still catches" {
  var state = State.new(3, 2, 1)
  expect tick(edit state, catching(), []) == Tally {}
  expect tick(edit state, catching(), [0]) == Tally { catches: 1 }
  expect (state.lives(), state.score()) == (3, 1)
}

test "another button doesn't" {
  var state = State.new(3, 1, 1)
  expect tick(edit state, catching(), [1]) == Tally { misses: 1 }
  expect (state.lives(), state.score()) == (2, 0)
}

test "the game stops at its last life, even partway through a move" {
  var state = State.new(2, 1, 1)
  moves = [on(:beat, [], [:caught, :missed, :missed, :missed, :caught]), on(:beat, [], [:caught])]
  expect tick(edit state, moves, []) == Tally { catches: 1, misses: 2 }
  before = state
  expect tick(edit state, moves, [0]) == Tally {}
  expect state == before
}

test "each operator, at the edges of a byte" {
  expect Operator.all.map(operator => operator.apply(0x81, 1)) == [1, 0x82, 0x80, 0x81, 1, 2, 0x40]
  expect Operator.all.map(operator => operator.apply(3, 255)) == [255, 2, 4, 255, 3, 0, 0]
}

test "a roll lands below its sides" (sides: Sides, seed: u16) {
  var state = State.new(1, 1, seed | 1)
  _ = tick(edit state, [on(:beat, [], [:roll(ball, sides)])], [])
  expect state.bytes[ball] < sides
}

test "the score counts the catches of any table" (moves: List<Move>, ticks: List<List<Size>>) {
  var state = State.new(3, 1, 1), catches = 0
  for buttons in ticks { catches += tick(edit state, moves, buttons).catches }
  expect state.score() == catches % 10_000
}
