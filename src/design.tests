const top = "screen 40 30\npins 8\ncell a\nart dot\nline 4 0 0\n"

fn complaint(text: Str) -> Text {
  _ = parse(text) catch mistake { return "{mistake}" }
  "accepted"
}

test "shapes and prints place their art" {
  design = parse(top + "cut 1 0 -2 0 2\nshape one dot 5 6 flip | a = 1\nprint green dot 7 8")
  expect (design.screen, design.pins) == (Area { right: 40, bottom: 30 }, 8)
  [shape] = design.shapes else panic("there's one shape")
  expect shape.name == "one" and shape.conditions == [:compare(:cell(7), :equal, :number(1))]
  expect shape.figure.strokes.map(stroke => stroke.tool) == [:line(4), :cut(1)]
  expect shape.figure.origin == Point { x: 5, y: 6 } and shape.figure.is_flipped
  expect design.prints.map(print => (print.ink, print.figure.is_flipped)) == [(:green, false)]
}

test "the glass's settings" {
  expect parse(top).optics == Optics {}
  curve = Curve { threshold_mv: 900, saturation_mv: 901 }
  expect parse(top + "crystal 900 901\nrise 1\nfall 2\nlag 3\nsupply 4").optics
    == Optics { curve, rise_ms: 1, fall_ms: 2, lag: 3, supply_mv: 4 }
  expect complaint(top + "crystal 900 900")
    == "line 6: expected a saturation in millivolts from 901 to 65535, but found `900`"
}

fn lit_names(text: Str) -> Text {
  design = parse(text)
  lit = design.shapes.filter(shape => design.start.meets(shape.conditions))
  lit.map(shape => shape.name.trim_prefix("d.")).join("")
}

test "a digit is seven shapes, and is blank above 9" {
  shown = List.filled_by(11, value => lit_names(top + "digit d {value} 2 2 24"))
  expect shown.join(" ") == "abcdef bc abdeg abcdg bcfg acdfg acdefg abc abcdefg abcdfg "
  expect lit_names(top + "digit d 8 2 2 24 | a = 1") == ""
}

test "a spare skips crossings, as often as it's given, and isn't a shape" {
  design =
    parse(top + "spare\nshape spare dot 0 0\nspare 2\nspare # one\ndigit d a 0 0 20\nspare 255")
  expect design.shapes.size == 8
  expect (design.layout.places, design.layout.size) == ([1, 5, 6, 7, 8, 9, 10, 11], 267)
}

test "a spare takes one whole number at most, and ends an art" {
  word = each("-1", "x", "1.5", "a", "|", "99999999999999999999")
  expect complaint(top + "spare {word}")
    == "line 6: expected a count of spares from 1 to 255, but found `{word}`"
  expect complaint(top + "spare 1 1") == "line 6: expected the end of the line, but found `1`"
  expect complaint(top + "spare\nline 5 3 3")
    == "line 7: a stroke has to follow `art` or another stroke"
}

test "mistakes name their line" {
  expect complaint("") == "line 1: a design needs `screen` and `pins`"
  expect complaint("screen 1 1\n\nlives 2") == "line 3: a design needs `screen` and `pins`"
  expect complaint("screen 1 1\r\rlives 2") == "line 3: a design needs `screen` and `pins`"
  expect complaint(top + "pins 9") == "line 6: `pins` is given twice"
  expect complaint(top + "sprite x") == "line 6: a line can't start with `sprite`"
  expect complaint(top + "fill 0 0 1 1")
    == "line 6: expected an x from -32767 to 32767, but the line ends"
  expect complaint(top + "shape s blob 0 0")
    == "line 6: expected the name of some art, but found `blob`"
  expect complaint(top + "shape s dot 0 0\ndigit s a 0 0 20") == "line 7: the name `s` is taken"
  expect complaint(top + "shape s dot 0 0\nline 1 0 0")
    == "line 7: a stroke has to follow `art` or another stroke"
}

test "the defaults are those in README.md" {
  written_out = "crystal 1000 2000\nrise 40\nfall 100\nlag 10\nlives 3\nseed 1\npace 25"
  expect parse(top) == parse(top + written_out)
}

test "no setting can be given twice" {
  line = each(
    "screen 1 1",
    "pins 2",
    "crystal 1 2",
    "rise 1",
    "fall 1",
    "lag 1",
    "supply 1",
    "lives 1",
    "pace 1",
    "seed 1",
  )
  expect complaint("{line}\n{line}") == "line 2: `{line.cut(' ').0}` is given twice"
}

test "the largest screen and package are kept as they're given" {
  design = parse("screen 32767 32766\npins 65535")
  expect (design.screen, design.pins) == (Area { right: 32_767, bottom: 32_766 }, 65_535)
}

// Each number goes in place of the N.
const ranges: List<(Text, Int, Int)> = [
  ("screen N 1\npins 2", 1, 32_767),
  ("screen 1 N\npins 2", 1, 32_767),
  ("screen 1 1\npins N", 2, 65_535),
  (top + "crystal N 65535", 0, 65_534),
  (top + "crystal 7 N", 8, 65_535),
  (top + "rise N", 0, 65_535),
  (top + "fall N", 0, 65_535),
  (top + "lag N", 0, 49),
  (top + "supply N", 0, 65_535),
  (top + "lives N", 1, 255),
  (top + "pace N", 1, 255),
  (top + "seed N", 1, 65_535),
  (top + "cell b N", 0, 255),
  (top + "line N 0 0", 1, 255),
  (top + "cut N 0 0", 1, 255),
  (top + "shape s dot N 0", -32_767, 32_767),
  (top + "shape s dot 0 N", -32_767, 32_767),
  (top + "digit d a 0 0 N", 12, 255),
  (top + "spare N", 1, 255),
  (top + "move beat | a has N | stop", 0, 7),
  (top + "move beat | a in 1 N | stop", 0, 255),
  (top + "move beat || a = N", 0, 255),
  (top + "move beat || a roll N", 1, 256),
]

test "each number is accepted at the ends of its range, and refused just beyond them" {
  (text, low, high) = each(ranges)
  for number in [low, high] {
    expect complaint(text.replace("N", "{number}")) == "accepted"
  }

  for number in [low - 1, high + 1] {
    expect complaint(text.replace("N", "{number}"))
      .ends_with("from {low} to {high}, but found `{number}`")
  }
}
