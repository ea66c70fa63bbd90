// Words what the commands print.
import unicode
import ./contrast { Reading }
import ./crystal { Curve, Darkness }
import ./design { Shape }
import ./game { Tally }
import ./glass { Glass }
import ./presses { tick_ms }
import ./rating { Choice, Rating }
import ./state { State }
import ./wiring { Crossing, Wiring }

fn wiring_summary(wires: Wiring) -> Text {
  shapes = wiring.count_text(wires.shapes, wires.layout.spares())
  rows = wires.rows.with_noun("row", "rows")
  columns = wires.columns.with_noun("column", "columns")
  pins = wires.pins().with_noun("pin", "pins")
  "{shapes} on {rows} and {columns}, using {pins}"
}

// There are fewer rows than columns, so each column wire gets a line.
pub fn wiring_chart(shapes: [Shape], wires: Wiring) -> Text {
  var lines = List<List<Text>>()
  lines.push(List.filled_by(wires.rows + 1, row => if row == 0 { "" } else { "R{row}" }))
  for column in 0..wires.columns {
    var cells: List<Text> = ["C{column + 1}"]
    for row in 0..wires.rows {
      shape = wires.shape_at(Crossing { row, column })
      cells.push(if shape is some(index) { shapes[index].name } else { "-" })
    }

    lines.push(cells)
  }

  "{wiring_summary(wires)}\n\n{unicode.format_table(lines, [])}"
}

fn hex_bytes(state: State) -> Text { state.bytes.map(byte => byte.hex(2)).join(" ") }

pub fn log_line(tick: Int, tally: Tally, state: State) -> Text {
  events = "catch ".repeat(tally.catches) + "miss ".repeat(tally.misses)
  "{"{tick * tick_ms}".pad_start(7)} ms  {events.pad_end(6)} {hex_bytes(state)}\n"
}

pub fn game_summary(last_tick: Int, total: Tally, state: State) -> Text {
  catches = total.catches.with_noun("catch", "catches")
  misses = total.misses.with_noun("miss", "misses")
  left = if state.is_over() {
    "game over"
  } else {
    "{state.lives().with_noun("life", "lives")} left"
  }

  """
    Game    {catches} and {misses} in {last_tick * tick_ms} ms: score {state.score()}, {left}
    State   {hex_bytes(state)}

    """
}

// Shades are printed in tenths of a percent, and the summary compares them as they're printed.
fn tenths(darkness: Int) -> Int { darkness / 10 }

fn percent(darkness: Int) -> Text { "{tenths(darkness) / 10}.{tenths(darkness) % 10}%" }

fn ratio_text(hundredths: Int) -> Text { "{hundredths / 100}.{(hundredths % 100).zero_pad(2)}:1" }

// Returns none for a shape that was always lit, or never.
fn worst_ratio(reading: Reading, curve: Curve) -> Int? {
  lit = curve.darkness(try reading.weakest_lit_mv)
  contrast.ratio(lit, curve.darkness(try reading.strongest_unlit_mv))
}

fn reading_cells(name: Str, crossing: Crossing, reading: Reading, curve: Curve) -> List<Text> {
  var cells: List<Text> = [name, "R{crossing.row + 1}", "C{crossing.column + 1}"]
  for voltage in [reading.weakest_lit_mv, reading.strongest_unlit_mv] {
    cells.push(voltage.map(mv => "{mv}") else "-")
    cells.push(voltage.map(mv => percent(curve.darkness(mv))) else "-")
  }

  cells.push(worst_ratio(reading, curve).map(ratio => ratio_text(ratio)) else "-")
  cells.push(percent(reading.darkest))
  cells.push("{reading.longest_trail_ticks * tick_ms}")
  cells
}

const headings: List<Text> = [
  "shape", "row", "column", "lit mV", "lit", "ghost mV", "ghost", "contrast", "reached", "trail ms",
]

// Returns the first shape that has the lowest ratio, and that ratio.
fn worst_shape(ratios: [Int?]) -> (Size, Int)? {
  claim (result is none) == ratios.all(ratio => ratio is none)
  claim if result is some((worst, lowest)) {
    worst < ratios.size and ratios[worst] == lowest and every shape, known in ratios {
      if known is some(ratio) {
        if shape < worst { lowest < ratio } else { lowest <= ratio }
      }
    }
  }

  var worst: (Size, Int)? = none
  for shape, known in ratios {
    ratio = known else continue
    if worst is not some((_, lowest)) or ratio < lowest { worst = (shape, ratio) }
  }

  worst
}

// Returns the first shape that has the darkest ghost, and that ghost.
fn darkest_ghost(readings: [Reading], curve: Curve) -> (Size, Darkness)? {
  claim if result is some((named, ghost)) {
    named < readings.size
      and readings[named].strongest_unlit_mv is some(mv)
      and ghost == curve.darkness(mv)
  }

  claim every shape, reading in readings {
    if reading.strongest_unlit_mv is some(mv) {
      result is some((named, ghost))
        and tenths(curve.darkness(mv)) <= tenths(ghost)
        and if shape < named { tenths(curve.darkness(mv)) < tenths(ghost) }
    }
  }

  var darkest: (Size, Darkness)? = none
  for shape, reading in readings {
    ghost = curve.darkness(reading.strongest_unlit_mv else continue)
    if darkest is not some((_, most)) or tenths(ghost) > tenths(most) { darkest = (shape, ghost) }
  }

  darkest
}

fn ghost_line(shapes: [Shape], readings: [Reading], curve: Curve) -> Text {
  (shape, ghost) = darkest_ghost(readings, curve) else return ""
  "Ghost   {shapes[shape].name}, at {percent(ghost)}\n"
}

// A shape is faint if it falls short of its lit shade by more than this.
const faint_margin_tenths = 100

fn shortfall(reading: Reading, lit: Darkness) -> Int { tenths(lit) - tenths(reading.darkest) }

// Of the faint shapes, returns the first that fell furthest short, and its lit shade.
fn faintest_shape(readings: [Reading], curve: Curve) -> (Size, Darkness)? {
  claim if result is some((named, lit)) {
    named < readings.size
      and readings[named].weakest_lit_mv is some(mv)
      and lit == curve.darkness(mv)
      and shortfall(readings[named], lit) > 100
  }

  claim every shape, reading in readings {
    if reading.weakest_lit_mv is some(mv) {
      gap = shortfall(reading, curve.darkness(mv))
      match result {
        none => gap <= 100
        some((named, lit)) if shape < named => gap < shortfall(readings[named], lit)
        some((named, lit)) => gap <= shortfall(readings[named], lit)
      }
    }
  }

  var faintest: (Size, Darkness)? = none, widest = faint_margin_tenths
  for shape, reading in readings {
    invariant widest == match faintest {
      none => faint_margin_tenths
      some((named, shade)) => shortfall(readings[named], shade)
    }

    lit = curve.darkness(reading.weakest_lit_mv else continue)
    gap = shortfall(reading, lit)
    if gap > widest {
      faintest = (shape, lit)
      widest = gap
    }
  }

  faintest
}

fn faint_line(shapes: [Shape], readings: [Reading], curve: Curve) -> Text {
  (shape, lit) = faintest_shape(readings, curve) else return ""
  reached = readings[shape].darkest
  "Faint   {shapes[shape].name}, which reached {percent(reached)} and not {percent(lit)}\n"
}

fn glass_summary(glass: Glass) -> Text {
  """
    Wiring  {wiring_summary(glass.wires)}
    Scan    1/{glass.wires.rows} duty and 1/{glass.driver.bias} bias, from {glass.supply_mv()} mV
    """
}

pub fn contrast_report(shapes: [Shape], glass: Glass, readings: [Reading]) -> Text {
  var lines = List<List<Text>>()
  lines.push(headings)
  for shape, reading in readings {
    lines.push(reading_cells(shapes[shape].name, glass.wires.crossing(shape), reading, glass.curve))
  }

  verdict = match worst_shape(readings.map(reading => worst_ratio(reading, glass.curve))) {
    some((shape, ratio)) => "{shapes[shape].name}, with a contrast of {ratio_text(ratio)}"
    none => "unknown, as no shape was both lit and unlit"
  }

  alignments = List.filled_by(headings.size, at => if at < 3 { unicode.Align.left } else { :right })
  """
    {glass_summary(glass)}
    Worst   {verdict}
    {ghost_line(shapes, readings, glass.curve)}{faint_line(shapes, readings, glass.curve)}
    {unicode.format_table(lines, alignments)}
    """
}

pub fn rating_summary(glass: Glass, rated: Rating) -> Text {
  shades = "lit {percent(rated.lit)}, ghost {percent(rated.ghost)}"
  "{glass_summary(glass)}\nRated   {shades}, contrast {ratio_text(rated.contrast)}\n"
}

pub fn fewest_line(fewest: Choice?) -> Text {
  choice = fewest else return "Fewest  none\n"
  "Fewest  {choice.wires.pins().with_noun("pin", "pins")}, from {choice.supply_mv} mV\n"
}

const choice_headings: List<Text> = [
  "pins", "rows", "columns", "supply mV", "lit", "ghost", "contrast",
]

fn choice_cells(choice: Choice) -> List<Text> {
  Choice { wires, supply_mv, rating: rated } = choice
  [
    "{wires.pins()}",
    "{wires.rows}",
    "{wires.columns}",
    "{supply_mv}",
    percent(rated.lit),
    percent(rated.ghost),
    ratio_text(rated.contrast),
  ]
}

pub fn choice_table(choices: [Choice]) -> Text {
  var lines = List<List<Text>>()
  lines.push(choice_headings)
  for choice in choices { lines.push(choice_cells(choice)) }
  unicode.format_table(lines, List.filled(choice_headings.size, unicode.Align.right))
}
