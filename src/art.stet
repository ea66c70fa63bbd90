// Turns a shape's pen strokes into pixels, with 4 x 4 samples in each to smooth its edges.

pub type Coordinate = Int where -32_767 <= it <= 32_767
pub type Side = Int where 1 <= it <= 32_767
pub type Pen = Int where 1 <= it <= 255

pub data Point { x: Coordinate, y: Coordinate }

// A pen is round, so a line of one point is a dot. A cut erases what earlier strokes drew.
pub type Tool = line(Pen) | cut(Pen) | fill

pub data Stroke { tool: Tool, points: List<Point> }

// Strokes with their origin at a point of the screen, perhaps mirrored left to right.
pub data Figure { strokes: List<Stroke>, origin: Point, is_flipped: Bool = false }

// The right and bottom edges are just outside.
pub data Area { left: Int = 0, top: Int = 0, right: Int = 0, bottom: Int = 0 }

pub fn Area.width(self) -> Int { @right - @left }

pub fn Area.height(self) -> Int { @bottom - @top }

pub fn Area.is_empty(self) -> Bool { @right <= @left or @bottom <= @top }

pub fn Area.overlap(self, other: Area) -> Area {
  both = Area {
    left: max(@left, other.left),
    top: max(@top, other.top),
    right: min(@right, other.right),
    bottom: min(@bottom, other.bottom),
  }

  if both.is_empty() { Area {} } else { both }
}

// Returns the smallest area that holds both.
pub fn Area.join(self, other: Area) -> Area {
  if @is_empty() { return other }
  if other.is_empty() { return self }
  Area {
    left: min(@left, other.left),
    top: min(@top, other.top),
    right: max(@right, other.right),
    bottom: max(@bottom, other.bottom),
  }
}

// Returns where a pixel is kept, in a list that holds this area row by row.
pub fn Area.index(self, x: Int, y: Int) -> Int { (y - @top) * @width() + (x - @left) }

pub const full_coverage = 16

// For each pixel of the area, how many of its samples the figure covers.
pub data Sprite { area: Area, coverage: List<u8> }

// A place on the screen in eighths of a pixel, so that the samples are at the odd numbers.
data Spot { x: Int, y: Int }

fn Figure.spot(self, point: Point) -> Spot {
  x = if @is_flipped { @origin.x - point.x } else { @origin.x + point.x }
  Spot { x: 8 * x, y: 8 * (@origin.y + point.y) }
}

// Returns the pixels that a pen could reach from between the spots.
fn reach(spots: [Spot], pen: Int) -> Area {
  margin = pen / 2 + 1
  var area = Area {}
  for spot in spots {
    (x, y) = (spot.x / 8, spot.y / 8)
    area =
      area.join(Area { left: x - margin, top: y - margin, right: x + margin, bottom: y + margin })
  }

  area
}

fn is_under_pen(spot: Spot, from: Spot, to: Spot, pen: Pen) -> Bool {
  radius_squared = 16 * pen * pen
  (x, y) = (spot.x - from.x, spot.y - from.y)
  (run, rise) = (to.x - from.x, to.y - from.y)
  along = x * run + y * rise
  length_squared = run * run + rise * rise
  if along <= 0 { return x * x + y * y <= radius_squared }
  if along >= length_squared {
    return (x - run) * (x - run) + (y - rise) * (y - rise) <= radius_squared
  }

  across = i128(x * rise - y * run)
  across * across <= i128(radius_squared * length_squared)
}

// A spot is inside if a ray from it to the right crosses an odd number of edges.
fn is_in_polygon(spot: Spot, corners: [Spot]) -> Bool {
  var from = corners.last() else return false
  var is_inside = false
  for to in corners {
    if (from.y > spot.y) != (to.y > spot.y) {
      side = (to.x - from.x) * (spot.y - from.y) - (spot.x - from.x) * (to.y - from.y)
      if (side > 0) == (to.y > from.y) { is_inside = not is_inside }
    }

    from = to
  }

  is_inside
}

// Each pixel has a bit for each of its samples.
data Stencil { area: Area, samples: List<u16> }

fn Stencil.mark(edit self, near: Area, erases: Bool, covers: fn(Spot) -> Bool) {
  area = near.overlap(@area)
  for y in area.top..area.bottom {
    for x in area.left..area.right {
      var covered = u16(0)
      for sample in 0..full_coverage {
        spot = Spot { x: 8 * x + 2 * (sample % 4) + 1, y: 8 * y + 2 * (sample / 4) + 1 }
        if covers(spot) { covered |= u16(1) << sample }
      }

      edit samples = @samples[@area.index(x, y)]
      samples = if erases { samples & ~covered } else { samples | covered }
    }
  }
}

fn Stencil.draw(edit self, tool: Tool, spots: [Spot]) {
  match tool {
    :fill => @mark(reach(spots, 0), false, spot => is_in_polygon(spot, spots))
    :line(pen) | :cut(pen) => for at, to in spots {
      from = if at == 0 { to } else { spots[at - 1] }
      @mark(reach([from, to], pen), tool is :cut(_), spot => is_under_pen(spot, from, to, pen))
    }
  }
}

// Whatever falls outside the screen is left out.
pub fn Figure.sprite(self, screen: Area) -> Sprite {
  outlines = @strokes.map(stroke => stroke.points.map(point => @spot(point)))
  var area = Area {}
  for at, stroke in @strokes {
    pen = if stroke.tool is :line(width) { width } else { 0 }
    area = area.join(reach(outlines[at], pen).overlap(screen))
  }

  var stencil = Stencil { area, samples: List.filled(area.width() * area.height(), u16(0)) }
  for at, stroke in @strokes { stencil.draw(stroke.tool, outlines[at]) }
  Sprite { area, coverage: stencil.samples.map(samples => u8(samples.count_ones())) }
}
