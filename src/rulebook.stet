// Reads the part of a design that says how the game goes: its cells, buttons and moves.
import ./game { Action, Event, Move, Operator }
import ./state { Cell, Condition, Place, Relation, Seed, State, Value }
import ./words { Mistake, Words }

data NamedCell { name: Text, first_value: u8 }

pub type Rulebook {
  lives: u8 = 3,
  pace: u8 = 25,
  seed: Seed = 1,
  cells: List<NamedCell> = [],
  pub readonly buttons: List<Text> = [],
  pub readonly moves: List<Move> = [],
}

pub fn Rulebook.new() -> Rulebook { Rulebook {} }

pub fn Rulebook.start(self) -> State {
  var start = State.new(@lives, @pace, @seed)
  for index, cell in @cells { start.set(state.first_free_cell + index, cell.first_value) }
  start
}

// Reads the rest of a line, or returns false if its keyword isn't about the game.
pub fn Rulebook.read(edit self, keyword: Str, edit line: Words) -> Bool fails Mistake {
  match keyword {
    "lives" => @lives = u8(line.number("a count of lives", 1, 255))
    "pace" => @pace = u8(line.number("a count of ticks", 1, 255))
    "seed" => @seed = u16(line.number("a seed", 1, 65_535))
    "cell" => @read_cell(edit line)
    "button" => {
      name = line.new_name(name => name == "end" or @event(name) is not none)
      @buttons.push(name)
    }
    "move" => @read_move(edit line)
    else => return false
  }

  true
}

fn Rulebook.read_cell(edit self, edit line: Words) fails Mistake {
  name = line.new_name(name => @value(name) is not none or plain_action(name) is not none)
  if state.first_free_cell + @cells.size == state.state_size {
    fail line.mistake("the state's sixteen bytes have room for only {@cells.size} cells")
  }

  first_value = if line.peek() is none { 0 } else { line.number("a value", 0, 255) }
  @cells.push(NamedCell { name, first_value: u8(first_value) })
}

fn Rulebook.read_move(edit self, edit line: Words) fails Mistake {
  event = line.read("`beat` or a button", word => @event(word))
  line.need("|")
  conditions = if line.peek() == "|" { List<Condition>() } else { @read_conditions(edit line) }
  line.need("|")
  var actions = List<Action>()
  while actions.is_empty() or line.skip(",") { actions.push(@read_action(edit line)) }
  @moves.push(Move { event, conditions, actions })
}

fn Rulebook.event(self, word: Str) -> Event? {
  if word == "beat" { :beat } else { :press(try @buttons.find_where(button => button == word)) }
}

fn Rulebook.cell(self, word: Str) -> Cell? {
  if word == "pace" { return state.pace_cell }
  state.first_free_cell + try @cells.find_where(cell => cell.name == word)
}

fn Rulebook.value(self, word: Str) -> Value? {
  if word == "lives" { return :lives }
  if Place.from_name(word) is some(place) { return :digit(place) }
  if @cell(word) is some(cell) { return :cell(cell) }
  :number(try u8.of(try word.to_int()))
}

pub fn Rulebook.read_value(self, edit line: Words) -> Value fails Mistake {
  line.read("a cell, `lives`, a digit of the score or a number from 0 to 255", word => @value(word))
}

pub fn Rulebook.read_conditions(self, edit line: Words) -> List<Condition> fails Mistake {
  var conditions = List<Condition>()
  while conditions.is_empty() or line.skip(",") { conditions.push(@read_condition(edit line)) }
  conditions
}

fn Rulebook.read_condition(self, edit line: Words) -> Condition fails Mistake {
  value = @read_value(edit line)
  if line.skip("has") { return :has_bit(value, line.number("a bit", 0, 7)) }
  if line.skip("in") {
    var choices = List<u8>()
    while choices.is_empty() or line.has_number_next() {
      choices.push(u8(line.number("a value", 0, 255)))
    }

    return :among(value, choices)
  }

  relation = line.read("one of = != < <= > >= has in", word => {
    Relation.all.first_where(relation => relation.symbol == word)
  })

  :compare(value, relation, @read_value(edit line))
}

table plain_action(word: Str) -> Action? {
  "catch" => :caught
  "miss"  => :missed
  "stop"  => :stop
  else    => none
}

fn Rulebook.read_action(self, edit line: Words) -> Action fails Mistake {
  if line.peek() is some(word) and plain_action(word) is some(action) {
    line.advance()
    return action
  }

  cell = line.read("`catch`, `miss`, `stop` or a cell", word => @cell(word))
  if line.skip("roll") { return :roll(cell, line.number("a count of sides", 1, 256)) }
  operator = line.read("one of = += -= or= and= <<= >>= roll", word => {
    Operator.all.first_where(operator => operator.symbol == word)
  })

  :change(cell, operator, @read_value(edit line))
}
