// The seven shapes of a digit.
import ./art { Point, Stroke }

pub type Height = Int where 12 <= it <= 255

// A segment starts at a corner, counted in half heights from the top left, and runs right or down.
pub table Segment | across: Int | down: Int | is_upright: Bool | lit_for: Str {
  a               | 0           | 0         | false            | "02356789"
  b               | 1           | 0         | true             | "01234789"
  c               | 1           | 1         | true             | "013456789"
  d               | 0           | 2         | false            | "0235689"
  e               | 0           | 1         | true             | "0268"
  f               | 0           | 0         | true             | "045689"
  g               | 0           | 1         | false            | "2345689"
}

pub fn Segment.values(self) -> List<u8> { @lit_for.bytes.map(digit => digit - '0') }

// Each segment stops short of its corners, so that it doesn't touch the others.
pub fn Segment.stroke(self, height: Height) -> Stroke {
  (length, pen) = (height / 2, height / 8)
  (x, y) = (@across * length, @down * length)
  points = [pen, length - pen].map(along => {
    if @is_upright { Point { x, y: y + along } } else { Point { x: x + along, y } }
  })

  Stroke { tool: :line(pen), points }
}
