// Gives each shape a crossing of one row wire and one column wire. Each wire takes one pin.

pub type Pins = Int where 2 <= it <= 65_535

pub data Crossing { row: Int, column: Int }

// Shapes are numbered from 0, and fill each column from the top before they start the next.
pub type Wiring { pub readonly shapes: Size, pub readonly rows: Int, pub readonly columns: Int }
  where 1 <= rows <= 32_767 and 0 <= columns <= 65_535
  claim @shapes <= @rows * @columns

pub data TooManyShapes { shapes: Size, pins: Pins }

pub TooManyShapes is Shown {
  fn text(self) -> Text {
    "{@shapes.with_commas()} shapes are too many for {@pins.with_commas()} pins, whose wires cross at most "
      + capacity(@pins).with_noun("time", "times")
  }
}

// The most crossings come from splitting the pins evenly.
fn capacity(pins: Pins) -> Int { (pins / 2) * (pins - pins / 2) }

// Uses as few rows as it can, since each further row takes contrast from every shape.
pub fn assign(shapes: Size, pins: Pins) -> Wiring fails TooManyShapes {
  claim if succeeds {
    result.shapes == shapes and result.rows + result.columns <= pins
  }

  // It refuses only if no split of the pins has enough crossings.
  claim if fails {
    every rows in 1..pins { rows * (pins - rows) < shapes }
  }

  claim if succeeds {
    every rows in 1..result.rows { rows * (pins - rows) < shapes }
  }

  for rows in 1..pins / 2 + 1 {
    if shapes <= rows * (pins - rows) {
      return Wiring { shapes, rows, columns: shapes.ceil_div(rows) }
    }
  }

  fail TooManyShapes { shapes, pins }
}

// Returns each different wiring that some count of pins gives these shapes, fewest pins first.
pub fn choices(shapes: Size) -> List<Wiring> {
  var found = List<Wiring>()
  for pins in 2..=65_535 {
    wiring = assign(shapes, pins) catch TooManyShapes(_) { continue }
    if found.last()?.rows != wiring.rows { found.push(wiring) }
  }

  found
}

pub fn Wiring.pins(self) -> Int { @rows + @columns }

pub fn Wiring.crossing(self, shape: Size) -> Crossing {
  require shape < @shapes
  claim 0 <= result.row < @rows and 0 <= result.column < @columns

  Crossing { row: shape % @rows, column: shape / @rows }
}

// Returns none for a spare crossing.
pub fn Wiring.shape_at(self, crossing: Crossing) -> Size? {
  require 0 <= crossing.row < @rows, 0 <= crossing.column < @columns
  claim if result is some(shape) { shape < @shapes and @crossing(shape) == crossing }

  shape = crossing.column * @rows + crossing.row
  if shape < @shapes { shape } else { none }
}

pub proof fn no_crossing_is_shared(wiring: Wiring, first: Size, second: Size) {
  require first < wiring.shapes, second < wiring.shapes, first != second
  claim wiring.crossing(first) != wiring.crossing(second)
}

pub proof fn every_shape_is_at_its_crossing(wiring: Wiring, shape: Size) {
  require shape < wiring.shapes
  claim wiring.shape_at(wiring.crossing(shape)) == shape
}
