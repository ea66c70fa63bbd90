import ./sample_layouts { packed, spelled }

fn split(shapes: Size, pins: Pins, spares: Size = 0) -> (Int, Int) {
  wiring = assign(packed(shapes, spares), pins)
  (wiring.rows, wiring.columns)
}

test "fewer pins take more rows" {
  expect split(56, 57) == (1, 56)
  expect split(56, 56) == (2, 28)
  expect split(56, 18) == (4, 14)
  expect split(56, 15) == (7, 8)
  expect split(56, 14) fails TooManyShapes { shapes: 56, spares: 0, pins: 14 }
}

test "the smallest and the largest packages" {
  expect split(0, 2) == (1, 0)
  expect split(1, 2) == (1, 1)
  expect split(2, 2) fails TooManyShapes { .. }
  expect split(1, 65_535, spares: 32_767 * 32_768 - 1) == (32_767, 32_768)
  expect split(2, 65_535, spares: 32_767 * 32_768 - 1) fails TooManyShapes { .. }
}

test "a full grid uses each crossing once, and one more shape is refused" {
  pins = each(2..20)
  wiring = assign(packed(capacity(pins)), pins)
  crossings = Set.of(List.filled_by(wiring.shapes, shape => wiring.crossing(shape)))
  expect crossings.size == wiring.rows * wiring.columns
  expect assign(packed(capacity(pins) + 1), pins) fails TooManyShapes { .. }
}

test "the last column may have empty crossings after the last shape" {
  wiring = assign(packed(5), 5)
  expect wiring.shape_at(Crossing { row: 0, column: 2 }) == 4
  expect wiring.shape_at(Crossing { row: 1, column: 2 }) is none
}

test "spares count in choosing the rows and columns, even at the end" {
  expect split(4, 5) == (1, 4)
  expect split(4, 5, spares: 1) == (2, 3)
  expect split(0, 6, spares: 4) == (1, 4)
  expect split(4, 4, spares: 1) fails TooManyShapes { shapes: 4, spares: 1, pins: 4 }
}

test "shapes skip the spares, across the end of a column too" {
  wiring = assign(spelled("a---bc--"), 6)
  expect List.filled_by(3, shape => wiring.crossing(shape)) == [
    Crossing { row: 0, column: 0 },
    Crossing { row: 0, column: 2 },
    Crossing { row: 1, column: 2 },
  ]
  expect List.filled_by(4, column => wiring.shape_at(Crossing { row: 1, column }))
    == [none, none, some(2), none]
}

test "each column has its own shapes, and one of only spares has none" {
  wiring = assign(spelled("a---bc--"), 6)
  columns = wiring.shapes_by_column()
  expect columns.map(column => (column.first_shape, column.end_shape))
    == [(0, 1), (1, 1), (1, 3), (3, 3)]
  expect wiring.row_in(columns[2], 1) == 0 and wiring.row_in(columns[2], 2) == 1
}

fn splits(shapes: Size) -> List<(Int, Int)> {
  choices(packed(shapes)).map(wiring => (wiring.rows, wiring.columns))
}

test splits {
  1  => [(1, 1)]
  7  => [(2, 4), (1, 7)]
  56 => [(7, 8), (6, 10), (5, 12), (4, 14), (3, 19), (2, 28), (1, 56)]
}

test "one row is a choice for as many shapes as the most pins allow" {
  expect splits(65_534).last() == (1, 65_534)
  expect splits(65_535).last() == (2, 32_768)
}

test "the choices are the splits that take fewer pins than any with fewer rows" {
  shapes = each(each(1..60), 1000, 250_000)
  var expected = List<(Int, Int)>(), fewest_pins = 65_536
  for rows in 1..=shapes {
    if rows + shapes.ceil_div(rows) < fewest_pins {
      fewest_pins = rows + shapes.ceil_div(rows)
      expected.push((rows, shapes.ceil_div(rows)))
    }
  }

  expect splits(shapes) == expected.reversed()
}
