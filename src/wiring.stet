// Gives each shape a crossing of one row wire and one column wire. Each wire takes one pin.
import ./driver { Above }
import ./layout { Layout }

pub type Pins = Int where 2 <= it <= 65_535

pub data Crossing { row: Int, column: Int }

// A column wire and its shapes, which run from `first_shape` to just before `end_shape`.
pub data Column { number: Int where 0 <= it < 65_535, first_shape: Size, end_shape: Size }

// Shapes are numbered from 0. The layout's places fill each column from the top before they start
// the next.
pub type Wiring {
  pub readonly layout: Frozen<Layout>,
  pub readonly shapes: Size,
  pub readonly rows: Int,
  pub readonly columns: Int,
} where 1 <= rows <= 32_767 and 0 <= columns <= 65_535
  claim @shapes == @layout.places.size and @layout.size <= @rows * @columns

pub data TooManyShapes { shapes: Size, spares: Size, pins: Pins }

pub TooManyShapes is Shown {
  fn text(self) -> Text {
    "{count_text(@shapes, @spares)} are too many for {@pins.with_commas()} pins, whose wires cross at most "
      + capacity(@pins).with_noun("time", "times")
  }
}

pub fn count_text(shapes: Size, spares: Size) -> Text {
  text = shapes.with_noun("shape", "shapes")
  if spares == 0 { text } else { "{text} and {spares.with_noun("spare", "spares")}" }
}

// The most crossings come from splitting the pins evenly.
fn capacity(pins: Pins) -> Int { (pins / 2) * (pins - pins / 2) }

// Uses as few rows as it can, since each further row takes contrast from every shape.
pub fn assign(layout: Frozen<Layout>, pins: Pins) -> Wiring fails TooManyShapes {
  claim if succeeds {
    identical(result.layout, layout) and result.rows + result.columns <= pins
  }

  // It refuses only if no split of the pins has enough crossings.
  claim if fails {
    every rows in 1..pins { rows * (pins - rows) < layout.size }
  }

  claim if succeeds {
    every rows in 1..result.rows { rows * (pins - rows) < layout.size }
  }

  shapes = layout.places.size
  for rows in 1..pins / 2 + 1 {
    if layout.size <= rows * (pins - rows) {
      return Wiring { layout, shapes, rows, columns: layout.size.ceil_div(rows) }
    }
  }

  fail TooManyShapes { shapes, spares: layout.spares(), pins }
}

// Returns each different wiring that some count of pins gives this layout, fewest pins first.
pub fn choices(layout: Frozen<Layout>) -> List<Wiring> {
  var found = List<Wiring>()
  for pins in 2..=65_535 {
    wiring = assign(layout, pins) catch TooManyShapes(_) { continue }
    if found.last()?.rows != wiring.rows { found.push(wiring) }
  }

  found
}

pub fn Wiring.pins(self) -> Int { @rows + @columns }

pub fn Wiring.crossing(self, shape: Size) -> Crossing {
  require shape < @shapes
  claim 0 <= result.row < @rows and 0 <= result.column < @columns
  claim result.column * @rows + result.row == @layout.places[shape]

  place = @layout.places[shape]
  Crossing { row: place % @rows, column: place / @rows }
}

// Returns none for a spare, and for an empty crossing at the end.
pub fn Wiring.shape_at(self, crossing: Crossing) -> Size? {
  require 0 <= crossing.row < @rows, 0 <= crossing.column < @columns
  claim if result is some(shape) { shape < @shapes and @crossing(shape) == crossing }

  @layout.shape_at(crossing.column * @rows + crossing.row)
}

// The column has just the shapes whose places are on its wire.
pub spec fn Wiring.has_column(self, column: Column) -> Bool {
  top = column.number * @rows
  0 <= column.number < @columns
    and column.first_shape <= column.end_shape <= @shapes
    and every shape, place in @layout.places {
      (shape < column.first_shape) == (place < top)
        and (shape < column.end_shape) == (place < top + @rows)
    }
}

// Returns each column with its shapes, from the left.
pub fn Wiring.shapes_by_column(self) -> List<Column> {
  claim @are_its_columns(result)

  List.filled_by(@columns, number => Column {
    number,
    first_shape: @layout.shapes_before(number * @rows),
    end_shape: @layout.shapes_before(number * @rows + @rows),
  })
}

pub spec fn Wiring.are_its_columns(self, columns: [Column]) -> Bool {
  columns.size == @columns
    and every number, column in columns { column.number == number and @has_column(column) }
}

// This is the row of the shape's crossing, but it's quicker, as it doesn't divide.
pub fn Wiring.row_in(self, column: Column, shape: Size) -> Int {
  @layout.places[shape] - column.number * @rows
}

pub fn Wiring.above(self, shape: Size) -> Above {
  require shape < @shapes

  if @crossing(shape).row == 0 { return :edge }
  if shape > 0 and @layout.places[shape - 1] == @layout.places[shape] - 1 { :shape } else { :spare }
}

pub proof fn no_crossing_is_shared(wiring: Wiring, first: Size, second: Size) {
  require first < wiring.shapes, second < wiring.shapes, first != second
  claim wiring.crossing(first) != wiring.crossing(second)
}

pub proof fn every_shape_is_at_its_crossing(wiring: Wiring, shape: Size) {
  require shape < wiring.shapes
  claim wiring.shape_at(wiring.crossing(shape)) == shape
}

// The layout's own claim is that a spare's place is never among its shapes' places.
pub proof fn no_shape_is_on_a_spare(wiring: Wiring, spare: Size, shape: Size) {
  require spare < wiring.layout.size, not wiring.layout.places.has(spare), shape < wiring.shapes

  spec crossing = Crossing { row: spare % wiring.rows, column: spare / wiring.rows }
  claim crossing.column < wiring.columns
  claim wiring.crossing(shape) != crossing and wiring.shape_at(crossing) is none
}
