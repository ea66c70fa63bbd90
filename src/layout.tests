test "a shape takes the first place after the spares before it" {
  var built = Layout.new()
  built.add_shape()
  built.add_shape()
  built.add_spares(3)
  built.add_shape()
  built.add_spares(1)
  expect (built.places, built.size, built.spares()) == ([0, 1, 5], 7, 4)
  expect List.filled_by(8, place => built.shape_at(place))
    == [some(0), some(1), none, none, none, some(2), none, none]
}
