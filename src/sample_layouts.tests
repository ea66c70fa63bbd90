// Makes layouts for other tests.
import ./layout { Layout }

pub fn packed(shapes: Size, spares_after: Size = 0) -> Frozen<Layout> {
  var built = Layout.new()
  for _ in 0..shapes { built.add_shape() }
  built.add_spares(spares_after)
  Frozen.of(built)
}

// Takes a letter for each shape, and a `-` for each spare.
pub fn spelled(order: Str) -> Frozen<Layout> {
  var built = Layout.new()
  for letter in order.chars {
    if letter == '-' { built.add_spares(1) } else { built.add_shape() }
  }

  Frozen.of(built)
}
