// Words what the commands print.
import unicode
import ./contrast { Reading }
import ./crystal { Curve, Darkness }
import ./design { Shape }
import ./game { Tally }
import ./glass { Glass }
import ./presses { tick_ms }
import ./rating { Choice, Rating }
import ./state { State }
import ./verdict { Verdict, tenths }
import ./wiring { Crossing, Wiring }

fn wiring_summary(wires: Wiring) -> Text {
  shapes = wiring.count_text(wires.shapes, wires.layout.spares())
  rows = wires.rows.with_noun("row", "rows")
  columns = wires.columns.with_noun("column", "columns")
  pins = wires.pins().with_noun("pin", "pins")
  "{shapes} on {rows} and {columns}, using {pins}"
}

// There are fewer rows than columns, so each column wire gets a line.
pub fn wiring_chart(shapes: [Shape], wires: Wiring) -> Text {
  var lines = List<List<Text>>()
  lines.push(List.filled_by(wires.rows + 1, row => if row == 0 { "" } else { "R{row}" }))
  for column in 0..wires.columns {
    var cells: List<Text> = ["C{column + 1}"]
    for row in 0..wires.rows {
      shape = wires.shape_at(Crossing { row, column })
      cells.push(if shape is some(index) { shapes[index].name } else { "-" })
    }

    lines.push(cells)
  }

  "{wiring_summary(wires)}\n\n{unicode.format_table(lines, [])}"
}

fn hex_bytes(state: State) -> Text { state.bytes.map(byte => byte.hex(2)).join(" ") }

pub fn log_line(tick: Int, tally: Tally, state: State) -> Text {
  events = "catch ".repeat(tally.catches) + "miss ".repeat(tally.misses)
  "{"{tick * tick_ms}".pad_start(7)} ms  {events.pad_end(6)} {hex_bytes(state)}\n"
}

pub fn game_summary(last_tick: Int, total: Tally, state: State) -> Text {
  catches = total.catches.with_noun("catch", "catches")
  misses = total.misses.with_noun("miss", "misses")
  left = if state.is_over() {
    "game over"
  } else {
    "{state.lives().with_noun("life", "lives")} left"
  }

  """
    Game    {catches} and {misses} in {last_tick * tick_ms} ms: score {state.score()}, {left}
    State   {hex_bytes(state)}

    """
}

fn tenths_text(shade: Int) -> Text { "{shade / 10}.{shade % 10}%" }

fn percent(darkness: Darkness) -> Text { tenths_text(tenths(darkness)) }

pub fn hundredths_text(hundredths: Int) -> Text {
  "{hundredths / 100}.{(hundredths % 100).zero_pad(2)}"
}

fn ratio_text(hundredths: Int) -> Text { "{hundredths_text(hundredths)}:1" }

fn reading_cells(name: Str, crossing: Crossing, reading: Reading, curve: Curve) -> List<Text> {
  var cells: List<Text> = [name, "R{crossing.row + 1}", "C{crossing.column + 1}"]
  for voltage in [reading.weakest_lit_mv, reading.strongest_unlit_mv] {
    cells.push(voltage.map(mv => "{mv}") else "-")
    cells.push(voltage.map(mv => percent(curve.darkness(mv))) else "-")
  }

  cells.push(reading.worst_ratio(curve).map(ratio => ratio_text(ratio)) else "-")
  cells.push(percent(reading.darkest))
  cells.push("{reading.longest_trail_ticks * tick_ms}")
  cells
}

const headings: List<Text> = [
  "shape", "row", "column", "lit mV", "lit", "ghost mV", "ghost", "contrast", "reached", "trail ms",
]

fn worst_line(shapes: [Shape], readings: [Reading], curve: Curve) -> Text {
  worst = verdict.lowest_contrast(readings, curve)
    else return "Worst   unknown, as no shape was both lit and unlit\n"

  "Worst   {shapes[worst.shape].name}, with a contrast of {ratio_text(worst.figure)}\n"
}

fn ghost_line(shapes: [Shape], readings: [Reading], curve: Curve) -> Text {
  ghost = verdict.darkest_ghost(readings, curve) else return ""
  "Ghost   {shapes[ghost.shape].name}, at {tenths_text(ghost.figure)}\n"
}

fn faint_line(shapes: [Shape], readings: [Reading], curve: Curve) -> Text {
  Verdict { shape, figure: shortfall } = verdict.faintest_shape(readings, curve) else return ""
  reached = tenths(readings[shape].darkest)
  lit = reached + shortfall
  "Faint   {shapes[shape].name}, which reached {tenths_text(reached)} and not {tenths_text(lit)}\n"
}

fn glass_summary(glass: Glass) -> Text {
  """
    Wiring  {wiring_summary(glass.wires)}
    Scan    1/{glass.wires.rows} duty and 1/{glass.driver.bias} bias, from {glass.supply_mv()} mV
    """
}

pub fn contrast_report(shapes: [Shape], glass: Glass, readings: [Reading]) -> Text {
  var lines = List<List<Text>>()
  lines.push(headings)
  for shape, reading in readings {
    lines.push(reading_cells(shapes[shape].name, glass.wires.crossing(shape), reading, glass.curve))
  }

  verdicts = worst_line(shapes, readings, glass.curve)
    + ghost_line(shapes, readings, glass.curve)
    + faint_line(shapes, readings, glass.curve)
  alignments = List.filled_by(headings.size, at => if at < 3 { unicode.Align.left } else { :right })
  "{glass_summary(glass)}\n{verdicts}\n{unicode.format_table(lines, alignments)}"
}

pub fn rating_summary(glass: Glass, rated: Rating) -> Text {
  shades = "lit {percent(rated.lit)}, ghost {percent(rated.ghost)}"
  "{glass_summary(glass)}\nRated   {shades}, contrast {ratio_text(rated.contrast)}\n"
}

pub fn fewest_line(fewest: Choice?) -> Text {
  choice = fewest else return "Fewest  none\n"
  "Fewest  {choice.wires.pins().with_noun("pin", "pins")}, from {choice.supply_mv} mV\n"
}

const choice_headings: List<Text> = [
  "pins", "rows", "columns", "supply mV", "lit", "ghost", "contrast",
]

fn choice_cells(choice: Choice) -> List<Text> {
  Choice { wires, supply_mv, rating: rated } = choice
  [
    "{wires.pins()}",
    "{wires.rows}",
    "{wires.columns}",
    "{supply_mv}",
    percent(rated.lit),
    percent(rated.ghost),
    ratio_text(rated.contrast),
  ]
}

pub fn choice_table(choices: [Choice]) -> Text {
  var lines = List<List<Text>>()
  lines.push(choice_headings)
  for choice in choices { lines.push(choice_cells(choice)) }
  unicode.format_table(lines, List.filled(choice_headings.size, unicode.Align.right))
}
