// The order in which shapes and spares take crossings, before any rows and columns are chosen. A
// place is a position in that order, counted from 0.

// `places` has an item for each shape. Every other place below `size` is a spare.
pub type Layout { pub readonly places: List<Size>, pub readonly size: Size }
  claim @places.size <= @size and every place in @places { place < @size }
  claim every later in 0..@places.size {
    every earlier in 0..later { @places[earlier] < @places[later] }
  }

  // A place that was left spare is never given to a shape, and no shape ever moves.
  claim every method {
    @size >= old @size
      and every place in 0..old @size { @places.has(place) == (old @places).has(place) }
  }

pub fn Layout.new() -> Layout { Layout { places: [], size: 0 } }

pub fn Layout.add_shape(edit self) {
  claim @places == old @places + [old @size] and @size == old @size + 1

  @places.push(@size)
  @size += 1
}

pub fn Layout.add_spares(edit self, count: Size) {
  claim @places == old @places and @size == old @size + count
  claim every place in old @size..@size { not @places.has(place) }

  @size += count
}

pub fn Layout.spares(self) -> Size { @size - @places.size }

// Counts the shapes that have an earlier place.
pub fn Layout.shapes_before(self, place: Int) -> Size {
  claim result <= @places.size
    and every shape, taken in @places { (shape < result) == (taken < place) }

  @places.partition_point(taken => taken < place)
}

// Returns none for a spare, and for any place after the last.
pub fn Layout.shape_at(self, place: Int) -> Size? {
  claim if result is some(shape) { shape < @places.size and @places[shape] == place }
  claim every shape, taken in @places {
    if taken == place { result == shape }
  }

  shape = @shapes_before(place)
  if shape < @places.size and @places[shape] == place { shape } else { none }
}
