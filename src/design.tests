const top = "screen 40 30\npins 8\ncell a\nart dot\nline 4 0 0\n"

fn complaint(text: Str) -> Text {
  _ = parse(text) catch mistake { return "{mistake}" }
  "accepted"
}

test "shapes and prints place their art" {
  design = parse(top + "cut 1 0 -2 0 2\nshape one dot 5 6 flip | a = 1\nprint green dot 7 8")
  expect (design.screen, design.pins) == (Area { right: 40, bottom: 30 }, 8)
  [shape] = design.shapes else panic("there's one shape")
  expect shape.name == "one" and shape.conditions == [:compare(:cell(7), :equal, :number(1))]
  expect shape.figure.strokes.map(stroke => stroke.tool) == [:line(4), :cut(1)]
  expect shape.figure.origin == Point { x: 5, y: 6 } and shape.figure.is_flipped
  expect design.prints.map(print => (print.ink, print.figure.is_flipped)) == [(:green, false)]
}

test "the glass's settings" {
  expect parse(top).optics == Optics {}
  curve = Curve { threshold_mv: 900, saturation_mv: 901 }
  expect parse(top + "crystal 900 901\nrise 1\nfall 2\nlag 3\nsupply 4").optics
    == Optics { curve, rise_ms: 1, fall_ms: 2, lag: 3, supply_mv: 4 }
  expect complaint(top + "crystal 900 900")
    == "line 6: expected a saturation in millivolts from 901 to 65535, but found `900`"
}

fn lit_names(text: Str) -> Text {
  design = parse(text)
  lit = design.shapes.filter(shape => design.start.meets(shape.conditions))
  lit.map(shape => shape.name.trim_prefix("d.")).join("")
}

test "a digit is seven shapes, and is blank above 9" {
  shown = List.filled_by(11, value => lit_names(top + "digit d {value} 2 2 24"))
  expect shown.join(" ") == "abcdef bc abdeg abcdg bcfg acdfg acdefg abc abcdefg abcdfg "
  expect lit_names(top + "digit d 8 2 2 24 | a = 1") == ""
}

test "mistakes name their line" {
  expect complaint("") == "line 1: a design needs `screen` and `pins`"
  expect complaint("screen 1 1\n\nlives 2") == "line 3: a design needs `screen` and `pins`"
  expect complaint(top + "pins 9") == "line 6: `pins` is given twice"
  expect complaint(top + "sprite x") == "line 6: a line can't start with `sprite`"
  expect complaint(top + "fill 0 0 1 1")
    == "line 6: expected an x from -32767 to 32767, but the line ends"
  expect complaint(top + "shape s blob 0 0")
    == "line 6: expected the name of some art, but found `blob`"
  expect complaint(top + "shape s dot 0 0\ndigit s a 0 0 20") == "line 7: the name `s` is taken"
  expect complaint(top + "shape s dot 0 0\nline 1 0 0")
    == "line 7: a stroke has to follow `art` or another stroke"
}
