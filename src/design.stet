// Reads a design: its screen, pins, glass and shapes, and through a Rulebook its game.
import ./art { Area, Figure, Point, Stroke, Tool }
import ./crystal { Curve }
import ./digits { Segment }
import ./game { Move }
import ./glass { Optics }
import ./layout { Layout }
import ./rulebook { Rulebook }
import ./state { Condition, State }
import ./wiring { Pins }
import ./words { Mistake, Words }

// A shape is lit while all of its conditions hold.
pub data Shape { name: Text, figure: Figure, conditions: List<Condition> }

// Scenery is printed behind the glass, so it's always there and takes no wires.
pub data Print { ink: Ink, figure: Figure }

pub type Ink = red | green

pub data Design {
  screen: Area,
  pins: Pins,
  optics: Optics,
  shapes: List<Shape>,
  layout: Frozen<Layout>,
  prints: List<Print>,
  buttons: List<Text>,
  moves: List<Move>,
  start: State,
}

const settings: List<Text> = [
  "screen", "pins", "crystal", "rise", "fall", "lag", "supply", "lives", "pace", "seed",
]

type Draft {
  book: Rulebook,
  screen: Area? = none,
  pins: Pins? = none,
  optics: Optics = Optics {},
  given_settings: Set<Text> = Set(),
  arts: Map<Text, List<Stroke>> = Map(),
  open_art: Text? = none,
  shapes: List<Shape> = [],
  layout: Layout = Layout.new(),
  shape_names: Set<Text> = Set(),
  prints: List<Print> = [],
}

pub fn parse(text: Str) -> Design fails Mistake {
  var draft = Draft { book: Rulebook.new() }
  words.each_line(text, (edit line) => draft.read(edit line))
  last_line = max(words.line_count(text), 1)
  lacks = Mistake { line: last_line, message: "a design needs `screen` and `pins`" }
  Design {
    screen: draft.screen else fail lacks,
    pins: draft.pins else fail lacks,
    optics: draft.optics,
    shapes: draft.shapes,
    layout: Frozen.of(draft.layout),
    prints: draft.prints,
    buttons: draft.book.buttons,
    moves: draft.book.moves,
    start: draft.book.start(),
  }
}

fn Draft.read(edit self, edit line: Words) fails Mistake {
  keyword = line.read("a keyword", word => "{word}")
  if settings.has(keyword) {
    if @given_settings.has(keyword) { fail line.mistake("`{keyword}` is given twice") }
    @given_settings.add(keyword)
  }

  if keyword is not "line" | "cut" | "fill" { @open_art = none }
  match keyword {
    "screen" => {
      width = line.number("a width", 1, 32_767)
      @screen = Area { right: width, bottom: line.number("a height", 1, 32_767) }
    }
    "pins" => @pins = line.number("a count of pins", 2, 65_535)
    "crystal" => @optics.curve = read_curve(edit line)
    "rise" => @optics.rise_ms = u16(line.number("milliseconds", 0, 65_535))
    "fall" => @optics.fall_ms = u16(line.number("milliseconds", 0, 65_535))
    "lag" => @optics.lag = line.number("a percentage", 0, 49)
    "supply" => @optics.supply_mv = u16(line.number("millivolts", 0, 65_535))
    "art" => {
      name = line.new_name(name => @arts.has(name))
      @arts[name] = []
      @open_art = name
    }
    "line" => @read_stroke(:line(line.number("a pen's width", 1, 255)), edit line)
    "cut" => @read_stroke(:cut(line.number("a pen's width", 1, 255)), edit line)
    "fill" => @read_stroke(:fill, edit line)
    "shape" => {
      name = @read_shape_name(edit line)
      figure = @read_figure(edit line)
      @add_shape(Shape { name, figure, conditions: @read_when_lit(edit line) })
    }
    "digit" => @read_digit(edit line)
    "spare" => {
      count = if line.peek() is none { 1 } else { line.number("a count of spares", 1, 255) }
      @layout.add_spares(count)
    }
    "print" => {
      ink = line.read("`red` or `green`", word => Ink.from_name(word))
      @prints.push(Print { ink, figure: @read_figure(edit line) })
    }
    else => if not @book.read(keyword, edit line) {
      fail line.mistake("a line can't start with `{keyword}`")
    }
  }
}

fn Draft.add_shape(edit self, take shape: Shape) {
  @shapes.push(shape)
  @layout.add_shape()
}

fn read_curve(edit line: Words) -> Curve fails Mistake {
  threshold_mv = line.number("a threshold in millivolts", 0, 65_534)
  saturation_mv = line.number("a saturation in millivolts", threshold_mv + 1, 65_535)
  Curve { threshold_mv: u16(threshold_mv), saturation_mv: u16(saturation_mv) }
}

fn read_point(edit line: Words) -> Point fails Mistake {
  x = line.number("an x", -32_767, 32_767)
  Point { x, y: line.number("a y", -32_767, 32_767) }
}

fn Draft.read_stroke(edit self, tool: Tool, edit line: Words) fails Mistake {
  name = @open_art else fail line.mistake("a stroke has to follow `art` or another stroke")
  fewest = if tool is :fill { 3 } else { 1 }
  var points = List<Point>()
  while points.size < fewest or line.peek() is not none { points.push(read_point(edit line)) }
  @arts.get_or_insert(name, []).push(Stroke { tool, points })
}

fn Draft.read_figure(self, edit line: Words) -> Figure fails Mistake {
  strokes = line.read("the name of some art", word => copy try @arts.get(word))
  origin = read_point(edit line)
  Figure { strokes, origin, is_flipped: line.skip("flip") }
}

fn Draft.read_shape_name(edit self, edit line: Words) -> Text fails Mistake {
  name = line.new_name(name => @shape_names.has(name))
  @shape_names.add(name)
  name
}

fn Draft.read_when_lit(self, edit line: Words) -> List<Condition> fails Mistake {
  if line.skip("|") { @book.read_conditions(edit line) } else { [] }
}

fn Draft.read_digit(edit self, edit line: Words) fails Mistake {
  name = @read_shape_name(edit line)
  value = @book.read_value(edit line)
  origin = read_point(edit line)
  height = line.number("a height", 12, 255)
  shown_when = @read_when_lit(edit line)
  for segment in Segment.all {
    var conditions = copy shown_when
    conditions.push(:among(value, segment.values()))
    figure = Figure { strokes: [segment.stroke(height)], origin }
    @add_shape(Shape { name: "{name}.{segment.name}", figure, conditions })
  }
}
