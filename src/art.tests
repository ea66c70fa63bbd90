const screen = Area { right: 8, bottom: 4 }

fn stroke(tool: Tool, points: [(Int, Int)]) -> Stroke {
  Stroke { tool, points: points.map(((x, y)) => Point { x, y }) }
}

fn figure(take strokes: List<Stroke>) -> Figure { Figure { strokes, origin: Point { x: 0, y: 0 } } }

// Shows a whole pixel as #, part of one as +, and none as a dot.
fn picture(drawn: Figure) -> Text {
  sprite = drawn.sprite(screen)
  var rows = List.filled_by(screen.bottom, _ => List.filled(screen.right, u8('.')))
  for y in sprite.area.top..sprite.area.bottom {
    for x in sprite.area.left..sprite.area.right {
      covered = sprite.coverage[sprite.area.index(x, y)]
      rows[y][x] = if covered == full_coverage { '#' } else if covered > 0 { '+' } else { '.' }
    }
  }

  rows.map(row => row.utf8_lossy()).join(" ")
}

test "a line has round ends" {
  expect picture(figure([stroke(:line(2), [(2, 2), (6, 2)])]))
    == "........ .+####+. .+####+. ........"
}

test "a polygon is filled, and a flip mirrors it about its origin" {
  wedge = figure([stroke(:fill, [(0, 0), (3, 3), (0, 3)])])
  expect picture(wedge) == "+....... #+...... ##+..... ........"
  expect picture(Figure { ..wedge, origin: Point { x: 7, y: 1 }, is_flipped: true })
    == "........ ......+. .....+#. ....+##."
}

test "a cut erases only what came before it" {
  block = stroke(:fill, [(0, 0), (6, 0), (6, 2), (0, 2)])
  slit = stroke(:cut(2), [(3, -5), (3, 9)])
  expect picture(figure([block, slit])) == "##..##.. ##..##.. ........ ........"
  expect picture(figure([slit, block])) == "######.. ######.. ........ ........"
}

test "a dot has the area of its circle" {
  sprite = figure([stroke(:line(100), [(60, 60)])]).sprite(Area { right: 200, bottom: 200 })
  expect 7850 <= sprite.coverage.sum(covered => Int(covered)) / full_coverage <= 7858
}

test "the longest and widest line is clipped to the screen" {
  line = stroke(:line(255), [(-32_767, -32_767), (32_767, 32_767)])
  expect picture(figure([line])) == "######## ######## ######## ########"
}

test "any figure stays on the screen" (drawn: Figure) {
  sprite = drawn.sprite(screen)
  expect sprite.area.overlap(screen) == sprite.area
}
