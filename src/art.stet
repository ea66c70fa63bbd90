// Turns a shape's pen strokes into pixels, with 4 x 4 samples in each to smooth its edges.

pub type Coordinate = Int where -32_767 <= it <= 32_767
pub type Pen = Int where 1 <= it <= 255

pub data Point { x: Coordinate, y: Coordinate }

// A pen is round, so a line of one point is a dot. A cut erases what earlier strokes drew.
pub type Tool = line(Pen) | cut(Pen) | fill

pub data Stroke { tool: Tool, points: List<Point> }

// Strokes with their origin at a point of the screen, perhaps mirrored left to right.
pub data Figure { strokes: List<Stroke>, origin: Point, is_flipped: Bool = false }

// The right and bottom edges are just outside.
pub data Area { left: Int = 0, top: Int = 0, right: Int = 0, bottom: Int = 0 }

pub fn Area.width(self) -> Int { @right - @left }

pub fn Area.height(self) -> Int { @bottom - @top }

pub fn Area.is_empty(self) -> Bool { @right <= @left or @bottom <= @top }

pub fn Area.overlap(self, other: Area) -> Area {
  both = Area {
    left: max(@left, other.left),
    top: max(@top, other.top),
    right: min(@right, other.right),
    bottom: min(@bottom, other.bottom),
  }

  if both.is_empty() { Area {} } else { both }
}

// Returns the smallest area that holds both.
pub fn Area.join(self, other: Area) -> Area {
  if @is_empty() { return other }
  if other.is_empty() { return self }
  Area {
    left: min(@left, other.left),
    top: min(@top, other.top),
    right: max(@right, other.right),
    bottom: max(@bottom, other.bottom),
  }
}

// Returns where a pixel is kept, in a list that holds this area row by row.
pub fn Area.index(self, x: Int, y: Int) -> Int { (y - @top) * @width() + (x - @left) }

pub const full_coverage = 16

// For each pixel of the area, how many of its samples the figure covers.
pub data Sprite { area: Area, coverage: List<u8> }

// A place on the screen in eighths of a pixel, so that the samples are at the odd numbers.
data Spot { x: Int, y: Int }

fn Spot.toward(self, other: Spot, part: Int, whole: Int) -> Spot {
  Spot { x: @x + (other.x - @x) * part / whole, y: @y + (other.y - @y) * part / whole }
}

fn Figure.spot(self, point: Point) -> Spot {
  x = if @is_flipped { @origin.x - point.x } else { @origin.x + point.x }
  Spot { x: 8 * x, y: 8 * (@origin.y + point.y) }
}

// Returns the pixels that a pen could reach from between the spots.
fn reach(spots: [Spot], pen: Int) -> Area {
  margin = pen / 2 + 1
  var area = Area {}
  for spot in spots {
    (x, y) = (spot.x / 8, spot.y / 8)
    area =
      area.join(Area { left: x - margin, top: y - margin, right: x + margin, bottom: y + margin })
  }

  area
}

fn is_under_pen(spot: Spot, from: Spot, to: Spot, pen: Pen) -> Bool {
  radius_squared = 16 * pen * pen
  (x, y) = (spot.x - from.x, spot.y - from.y)
  (run, rise) = (to.x - from.x, to.y - from.y)
  along = x * run + y * rise
  length_squared = run * run + rise * rise
  if along <= 0 { return x * x + y * y <= radius_squared }
  if along >= length_squared {
    return (x - run) * (x - run) + (y - rise) * (y - rise) <= radius_squared
  }

  across = i128(x * rise - y * run)
  across * across <= i128(radius_squared * length_squared)
}

// Returns the first column of samples that's past an edge at height y, which the edge has to cross.
// A sample that's right on the edge is past it if the edge runs downward.
fn column_past(from: Spot, to: Spot, y: Int) -> Int {
  require from.y != to.y

  (travel, rise) = ((to.x - from.x) * (y - from.y), to.y - from.y)
  offset = if rise > 0 { travel.ceil_div(rise) } else { (-travel).floor_div(-rise) + 1 }
  (from.x + offset).floor_div(2)
}

// Each pixel has a bit for each of its samples.
data Stencil { area: Area, samples: List<u16> }

fn Stencil.mark(edit self, near: Area, erases: Bool, covers: fn(Spot) -> Bool) {
  area = near.overlap(@area)
  for y in area.top..area.bottom {
    for x in area.left..area.right {
      var covered = u16(0)
      for sample in 0..full_coverage {
        spot = Spot { x: 8 * x + 2 * (sample % 4) + 1, y: 8 * y + 2 * (sample / 4) + 1 }
        if covers(spot) { covered |= u16(1) << sample }
      }

      edit samples = @samples[@area.index(x, y)]
      samples = if erases { samples & ~covered } else { samples | covered }
    }
  }
}

// Each row of samples is filled from the first edge that it meets to the second, from the third to
// the fourth, and so on.
fn Stencil.fill(edit self, corners: [Spot]) {
  area = reach(corners, 0).overlap(@area)
  var crossings = List<Int>()
  for row in 4 * area.top..4 * area.bottom {
    y = 2 * row + 1
    crossings.clear()
    for at, to in corners {
      from = corners[if at == 0 { corners.size - 1 } else { at - 1 }]
      if (from.y > y) != (to.y > y) { crossings.push(column_past(from, to, y)) }
    }

    crossings.sort()
    for span in crossings.chunks(2) {
      for column in max(span[0], 4 * area.left)..min(span[1], 4 * area.right) {
        @samples[@area.index(column / 4, row / 4)] |= u16(1) << (4 * (row % 4) + column % 4)
      }
    }
  }
}

// A slanting line covers little of the box around it, so it's drawn in short pieces.
fn Stencil.draw_line(edit self, from: Spot, to: Spot, pen: Pen, erases: Bool) {
  length = max((to.x - from.x).abs(), (to.y - from.y).abs()) / 8
  pieces = length / (pen + 4) + 1
  for piece in 0..pieces {
    ends = [from.toward(to, piece, pieces), from.toward(to, piece + 1, pieces)]

    // The wider pen allows for ends that aren't on whole pixels.
    @mark(reach(ends, pen + 2), erases, spot => is_under_pen(spot, from, to, pen))
  }
}

fn Stencil.draw(edit self, tool: Tool, spots: [Spot]) {
  match tool {
    :fill => @fill(spots)
    :line(pen) | :cut(pen) => for at, to in spots {
      from = if at == 0 { to } else { spots[at - 1] }
      @draw_line(from, to, pen, tool is :cut(_))
    }
  }
}

// Whatever falls outside the screen is left out.
pub fn Figure.sprite(self, screen: Area) -> Sprite {
  outlines = @strokes.map(stroke => stroke.points.map(point => @spot(point)))
  var area = Area {}
  for at, stroke in @strokes {
    pen = if stroke.tool is :line(width) { width } else { 0 }
    area = area.join(reach(outlines[at], pen).overlap(screen))
  }

  var stencil = Stencil { area, samples: List.filled(area.width() * area.height(), u16(0)) }
  for at, stroke in @strokes { stencil.draw(stroke.tool, outlines[at]) }
  Sprite { area, coverage: stencil.samples.map(samples => u8(samples.count_ones())) }
}
