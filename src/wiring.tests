fn split(shapes: Size, pins: Pins) -> (Int, Int) {
  wiring = assign(shapes, pins)
  (wiring.rows, wiring.columns)
}

test "fewer pins take more rows" {
  expect split(56, 57) == (1, 56)
  expect split(56, 56) == (2, 28)
  expect split(56, 18) == (4, 14)
  expect split(56, 15) == (7, 8)
  expect split(56, 14) fails TooManyShapes { shapes: 56, pins: 14 }
}

test "the smallest and the largest packages" {
  expect split(0, 2) == (1, 0)
  expect split(1, 2) == (1, 1)
  expect split(2, 2) fails TooManyShapes { .. }
  expect split(32_767 * 32_768, 65_535) == (32_767, 32_768)
  expect split(32_767 * 32_768 + 1, 65_535) fails TooManyShapes { .. }
}

test "a full grid uses each crossing once, and one more shape is refused" {
  pins = each(2..20)
  wiring = assign(capacity(pins), pins)
  crossings = Set.of(List.filled_by(wiring.shapes, shape => wiring.crossing(shape)))
  expect crossings.size == wiring.rows * wiring.columns
  expect assign(capacity(pins) + 1, pins) fails TooManyShapes { .. }
}

test "the last column may have spare crossings" {
  wiring = assign(5, 5)
  expect wiring.shape_at(Crossing { row: 0, column: 2 }) == 4
  expect wiring.shape_at(Crossing { row: 1, column: 2 }) is none
}
