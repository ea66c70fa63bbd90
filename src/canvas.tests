// The second block overlaps the first, the third runs off the screen, and the last is beyond it.
fn blocks() -> Design {
  design.parse("""
    screen 16 6
    pins 4
    art block
      fill 0 0  4 0  4 4  0 4
    shape first block 0 0
    shape second block 2 0
    shape third block 13 3
    shape fourth block 40 40
    print green block 10 0
    """)
}

test "shapes, their shadows and the scenery, in text" {
  var canvas = Canvas.new(blocks())
  expect canvas.text() == "          ----\n          ----\n\n"
  _ = canvas.paint([10_000, 5000, 300, 10_000])
  expect canvas.text() == "@@@@++    ----\n@@@@++..  ----..\n  ::::..     ...\n"
}

test "a color is its scenery, dimmed by its shade" {
  expect color_of(0) == reflector
  expect color_of(darkest_shade) == Color { red: 18, green: 19, blue: 17 }
  expect color_of(3 * shades) == ink_color(:red) and color_of(6 * shades) == ink_color(:green)
}

test "repainting what changed is the same as painting afresh" (frames: List<[Darkness; 4]>) {
  var canvas = Canvas.new(blocks())
  for darkness in frames {
    before = canvas.pixels
    changed = canvas.paint(darkness)
    var fresh = Canvas.new(blocks())
    _ = fresh.paint(darkness)
    expect canvas.pixels == fresh.pixels
    for at, pixel in canvas.pixels {
      (x, y) = (at % 16, at / 16)
      if pixel != before[at] {
        expect changed.left <= x < changed.right and changed.top <= y < changed.bottom
      }
    }
  }
}

test "a shape darkens the scenery behind it, and keeps its tint" {
  var canvas = Canvas.new(design.parse("""
    screen 2 1
    pins 2
    art block
      fill 0 0  1 0  1 1  0 1
    shape over block 0 0
    print red block 0 0
    print red block 1 0
    """))
  _ = canvas.paint([4000])
  expect canvas.pixels == [3 * shades + 14, 3 * shades]
}

// Returns the digit's solid pixels as #, and leaves out its edges and shadows.
fn drawn_digit(value: Int) -> List<Text> {
  plan = design.parse("screen 12 20\npins 8\ndigit d {value} 2 2 16")
  var canvas = Canvas.new(plan)
  _ = canvas.paint(
    plan.shapes.map(shape => Darkness(if plan.start.meets(shape.conditions) { 10_000 } else { 0 }))
  )
  canvas.pixels.chunks(12)
    .map(row => row.map(pixel => if pixel == darkest_shade { "#" } else { "." }).join(""))
}

test "a digit's segments are where a reader expects them" {
  (two, four, seven) = (drawn_digit(2), drawn_digit(4), drawn_digit(7))
  expect List.filled_by(20, y => "{two[y]} {four[y]} {seven[y]}") == [
    "............ ............ ............",
    "....####.... ............ ....####....",
    "....####.... ............ ....####....",
    "............ ............ ............",
    ".........##. .##......##. .........##.",
    ".........##. .##......##. .........##.",
    ".........##. .##......##. .........##.",
    ".........##. .##......##. .........##.",
    "............ ............ ............",
    "....####.... ....####.... ............",
    "....####.... ....####.... ............",
    "............ ............ ............",
    ".##......... .........##. .........##.",
    ".##......... .........##. .........##.",
    ".##......... .........##. .........##.",
    ".##......... .........##. .........##.",
    "............ ............ ............",
    "....####.... ............ ............",
    "....####.... ............ ............",
    "............ ............ ............",
  ]
}

test "red that's printed on green shows" {
  canvas = Canvas.new(design.parse("""
    screen 2 1
    pins 2
    art block
      fill 0 0  2 0  2 1  0 1
    print green block 0 0
    print red block 1 0
    """))
  expect canvas.pixels.map(pixel => color_of(pixel)) == [ink_color(:green), ink_color(:red)]
}

test "the soft edge of a print leaves no pale ring in solid ink" {
  canvas = Canvas.new(design.parse("""
    screen 12 12
    pins 2
    art block
      fill 0 0  12 0  12 12  0 12
    art dot
      line 9 0 0
    print red block 0 0
    print green dot 6 6
    """))
  expect Set.of(canvas.pixels) == Set.of([3 * shades, 6 * shades])
}

data Blot { ink: Ink, x: Int where 0 <= it <= 8, width: Int where 1 <= it <= 9 }

fn printed(blots: [Blot]) -> List<u8> {
  var text = "screen 8 4\npins 2\n"
  for at, blot in blots {
    text.add("art a{at}\nline {blot.width} 0 0\nprint {blot.ink.name} a{at} {blot.x} 2\n")
  }

  Canvas.new(design.parse(text)).pixels
}

// Returns 0 for the bare reflector, and 3 for solid ink of either color.
fn inkiness(pixel: u8) -> Int { [0, 1, 2, 3, 1, 2, 3][Int(pixel) / shades] }

test "a print never takes ink away, and shows wherever it's as strong as what's below" (
  earlier: List<Blot>,
  last: Blot,
) {
  (below, alone) = (printed(earlier), printed([last]))
  for at, pixel in printed(earlier + [last]) {
    expect pixel == if inkiness(alone[at]) >= inkiness(below[at]) { alone[at] } else { below[at] }
  }
}
