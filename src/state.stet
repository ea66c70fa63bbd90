// The game's memory, and the conditions that moves and shapes can put on it.
//
//   byte 0      lives
//   bytes 1-2   score, low byte first
//   bytes 3-4   dice, low byte first
//   byte 5      ticks since the last beat
//   byte 6      pace, in ticks per beat
//   bytes 7-15  the designer's cells

pub const state_size = 16
pub const score_limit = 10_000

const lives_at = 0
const score_at = 1
const dice_at = 3
const timer_at = 5
pub const pace_cell = 6
pub const first_free_cell = 7

// The bytes that a move may write. The others only change by the methods below.
pub type Cell = Int where pace_cell <= it < state_size

// The dice would be stuck for good at 0.
pub type Seed = u16 where it != 0

pub type Sides = Int where 1 <= it <= 256
pub type Bit = Int where 0 <= it <= 7

pub type State { pub readonly bytes: [u8; state_size] }

pub State is Equal

pub fn State.new(lives: u8, pace: u8, seed: Seed) -> State {
  var bytes = [u8(0); state_size]
  bytes[lives_at] = lives
  bytes[pace_cell] = pace
  var state = State { bytes }
  state.set_word(dice_at, seed)
  state
}

fn State.word(self, at: Int) -> Int {
  require 0 <= at < state_size - 1

  Int(@bytes[at]) + 256 * Int(@bytes[at + 1])
}

fn State.set_word(edit self, at: Int, word: u16) {
  require 0 <= at < state_size - 1

  @bytes[at] = u8(word % 256)
  @bytes[at + 1] = u8(word / 256)
}

pub fn State.lives(self) -> Int { @bytes[lives_at] }

pub fn State.score(self) -> Int { @word(score_at) }

pub fn State.is_over(self) -> Bool { @lives() == 0 }

pub fn State.set(edit self, cell: Cell, value: u8) { @bytes[cell] = value }

// The score rolls over, as a four-digit counter does.
pub fn State.add_point(edit self) { @set_word(score_at, u16((@score() + 1) % score_limit)) }

pub fn State.lose_life(edit self) {
  require not @is_over()

  @bytes[lives_at] -= 1
}

// This is 65,536 over the golden ratio. It's odd, so multiplying by it only shuffles the seeds, and
// one roll stays fair. Not every odd number keeps three in a row fair, which the tests count.
const scrambler: u16 = 40_503

// Returns a number below `sides`, from a xorshift generator that visits every seed. The top bits of
// one step depend on those of the last two, so a roll is read from a scrambled copy.
pub fn State.roll(edit self, sides: Sides) -> u8 {
  var dice = u16(@word(dice_at))
  dice ^= dice <<% 7
  dice ^= dice >> 9
  dice ^= dice <<% 8
  @set_word(dice_at, dice)
  u8(Int(dice *% scrambler) * sides / 65_536)
}

// Counts one tick, and returns whether a beat falls on it. A pace of 0 beats on every tick, like 1.
pub fn State.count_tick(edit self) -> Bool {
  ticks = Int(@bytes[timer_at]) + 1
  is_beat = ticks >= @bytes[pace_cell]
  @bytes[timer_at] = if is_beat { 0 } else { u8(ticks) }
  is_beat
}

// No condition can read the timer, so two states that are the same without it light the same
// shapes.
pub fn State.without_timer(self) -> State {
  var bytes = @bytes
  bytes[timer_at] = 0
  State { bytes }
}

pub table Place | worth: Int {
  ones          | 1
  tens          | 10
  hundreds      | 100
  thousands     | 1000
}

pub type Value = number(u8) | cell(Cell) | lives | digit(Place)

pub fn State.value(self, value: Value) -> u8 {
  match value {
    :number(number) => number
    :cell(cell) => @bytes[cell]
    :lives => @bytes[lives_at]
    :digit(place) => u8(@score() / place.worth % 10)
  }
}

pub table Relation | symbol: Str {
  equal            | "="
  unequal          | "!="
  below            | "<"
  at_most          | "<="
  above            | ">"
  at_least         | ">="
}

pub type Condition = compare(Value, Relation, Value) | has_bit(Value, Bit) | among(Value, List<u8>)

fn Relation.holds(self, left: u8, right: u8) -> Bool {
  match self {
    :equal => left == right
    :unequal => left != right
    :below => left < right
    :at_most => left <= right
    :above => left > right
    :at_least => left >= right
  }
}

pub fn State.meets(self, conditions: [Condition]) -> Bool {
  conditions.all(condition => match condition {
    :compare(left, relation, right) => relation.holds(@value(left), @value(right))
    :has_bit(value, bit) => (@value(value) >> bit) & 1 == 1
    :among(value, choices) => choices.has(@value(value))
  })
}

pub proof fn conditions_ignore_the_timer(state: State, conditions: [Condition]) {
  claim state.without_timer().meets(conditions) == state.meets(conditions)
}

pub proof fn sixteen_bytes_are_the_whole_state(first: State, second: State) {
  require first.bytes == second.bytes
  claim first.bytes.size == 16 and identical(first, second)
}
