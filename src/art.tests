import random
import tasks

const screen = Area { right: 8, bottom: 4 }

fn stroke(tool: Tool, points: [(Int, Int)]) -> Stroke {
  Stroke { tool, points: points.map(((x, y)) => Point { x, y }) }
}

fn figure(take strokes: List<Stroke>) -> Figure { Figure { strokes, origin: Point { x: 0, y: 0 } } }

// Shows a whole pixel as #, part of one as +, and none as a dot.
fn picture(drawn: Figure) -> Text {
  sprite = drawn.sprite(screen)
  var rows = List.filled_by(screen.bottom, _ => List.filled(screen.right, u8('.')))
  for y in sprite.area.top..sprite.area.bottom {
    for x in sprite.area.left..sprite.area.right {
      covered = sprite.coverage[sprite.area.index(x, y)]
      rows[y][x] = if covered == full_coverage { '#' } else if covered > 0 { '+' } else { '.' }
    }
  }

  rows.map(row => row.utf8_lossy()).join(" ")
}

test "a line has round ends" {
  expect picture(figure([stroke(:line(2), [(2, 2), (6, 2)])]))
    == "........ .+####+. .+####+. ........"
}

test "a polygon is filled, and a flip mirrors it about its origin" {
  wedge = figure([stroke(:fill, [(0, 0), (3, 3), (0, 3)])])
  expect picture(wedge) == "+....... #+...... ##+..... ........"
  expect picture(Figure { ..wedge, origin: Point { x: 7, y: 1 }, is_flipped: true })
    == "........ ......+. .....+#. ....+##."
}

test "a cut erases only what came before it" {
  block = stroke(:fill, [(0, 0), (6, 0), (6, 2), (0, 2)])
  slit = stroke(:cut(2), [(3, -5), (3, 9)])
  expect picture(figure([block, slit])) == "##..##.. ##..##.. ........ ........"
  expect picture(figure([slit, block])) == "######.. ######.. ........ ........"
}

test "a dot has the area of its circle" {
  sprite = figure([stroke(:line(100), [(60, 60)])]).sprite(Area { right: 200, bottom: 200 })
  expect 7850 <= sprite.coverage.sum(covered => Int(covered)) / full_coverage <= 7858
}

test "the longest and widest line is clipped to the screen" {
  line = stroke(:line(255), [(-32_767, -32_767), (32_767, 32_767)])
  expect picture(figure([line])) == "######## ######## ######## ########"
}

test "any figure stays on the screen" (drawn: Figure) {
  sprite = drawn.sprite(screen)
  expect sprite.area.overlap(screen) == sprite.area
}

// The work may grow with the pixels that are covered and the length of the outline, but not with
// the one times the other.
test "every tool draws a long outline quickly, whichever way it runs" {
  tool = each(Tool.fill, Tool.line(1), Tool.cut(3))
  (slant, is_steep) = (each(-600, 0, 600), each(false, true))
  zigzag = List.filled_by(100, at => {
    (across, along) = (at * 6 + at % 2 * slant, at % 2 * 600)
    if is_steep { (across, along) } else { (along, across) }
  })

  drawn = figure([stroke(:line(1), [(0, 0), (600, 0), (600, 600)]), stroke(tool, zigzag)])
  sprite = tasks.isolated(limits: tasks.Limits { cpu: :total(1s) }, () => {
    drawn.sprite(Area { right: 600, bottom: 600 })
  })

  expect sprite.coverage.size == 600 * 600
}

// The plain version tries every stroke on every sample of a pixel.
fn plain_coverage(drawn: Figure, x: Int, y: Int) -> Int {
  var is_covered = [false; full_coverage]
  for one in drawn.strokes {
    spots = one.points.map(point => drawn.spot(point))
    for sample, edit covered in is_covered {
      spot = Spot { x: 8 * x + 2 * (sample % 4) + 1, y: 8 * y + 2 * (sample / 4) + 1 }
      match one.tool {
        :fill => covered = covered or is_in_polygon(spot, spots)
        :line(pen) => covered = covered or is_on_path(spot, spots, pen)
        :cut(pen) => covered = covered and not is_on_path(spot, spots, pen)
      }
    }
  }

  is_covered.count(covered => covered)
}

// A spot is inside if a ray from it to the right crosses an odd number of edges.
fn is_in_polygon(spot: Spot, corners: [Spot]) -> Bool {
  var from = corners.last() else return false
  var is_inside = false
  for to in corners {
    if (from.y > spot.y) != (to.y > spot.y) {
      side = (to.x - from.x) * (spot.y - from.y) - (spot.x - from.x) * (to.y - from.y)
      if (side > 0) == (to.y > from.y) { is_inside = not is_inside }
    }

    from = to
  }

  is_inside
}

fn is_on_path(spot: Spot, spots: [Spot], pen: Pen) -> Bool {
  for at, to in spots {
    if is_under_pen(spot, spots[max(at - 1, 0)], to, pen) { return true }
  }

  false
}

fn expect_plain_pixels(drawn: Figure) {
  view = Area { right: 30, bottom: 20 }
  sprite = drawn.sprite(view)
  for y in 0..view.bottom {
    for x in 0..view.right {
      is_outside =
        sprite.area.overlap(Area { left: x, top: y, right: x + 1, bottom: y + 1 }).is_empty()
      covered = if is_outside { 0 } else { Int(sprite.coverage[sprite.area.index(x, y)]) }
      expect covered == plain_coverage(drawn, x, y)
    }
  }
}

test "strokes near the screen cover the samples that a plain version finds" (seed: u64) {
  var rng = random.new(seed)
  strokes = List.filled_by(3, _ => {
    tool = [Tool.fill, Tool.line(1 + rng.below(9)), Tool.cut(1 + rng.below(9))][rng.below(3)]
    stroke(tool, List.filled_by(1 + rng.below(6), _ => (rng.below(70) - 20, rng.below(60) - 20)))
  })

  expect_plain_pixels(figure(strokes))
}

test "so does a stroke of any size, anywhere" (one: Stroke, origin: Point, is_flipped: Bool) {
  expect_plain_pixels(Figure { strokes: [one], origin, is_flipped })
}
