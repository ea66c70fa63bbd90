// Words what the commands print.
import unicode
import ./design { Shape }
import ./game { Tally }
import ./presses { tick_ms }
import ./state { State }
import ./wiring { Crossing, Wiring }

fn wiring_summary(wires: Wiring) -> Text {
  shapes = wires.shapes.with_noun("shape", "shapes")
  rows = wires.rows.with_noun("row", "rows")
  columns = wires.columns.with_noun("column", "columns")
  pins = (wires.rows + wires.columns).with_noun("pin", "pins")
  "{shapes} on {rows} and {columns}, using {pins}"
}

// There are fewer rows than columns, so each column wire gets a line.
pub fn wiring_chart(shapes: [Shape], wires: Wiring) -> Text {
  var lines = List<List<Text>>()
  lines.push(List.filled_by(wires.rows + 1, row => if row == 0 { "" } else { "R{row}" }))
  for column in 0..wires.columns {
    var cells: List<Text> = ["C{column + 1}"]
    for row in 0..wires.rows {
      shape = wires.shape_at(Crossing { row, column })
      cells.push(if shape is some(index) { shapes[index].name } else { "-" })
    }

    lines.push(cells)
  }

  "{wiring_summary(wires)}\n\n{unicode.format_table(lines, [])}"
}

fn hex_bytes(state: State) -> Text { state.bytes.map(byte => byte.hex(2)).join(" ") }

pub fn log_line(tick: Int, tally: Tally, state: State) -> Text {
  events = "catch ".repeat(tally.catches) + "miss ".repeat(tally.misses)
  "{"{tick * tick_ms}".pad_start(7)} ms  {events.pad_end(6)} {hex_bytes(state)}\n"
}

pub fn game_summary(last_tick: Int, total: Tally, state: State) -> Text {
  catches = total.catches.with_noun("catch", "catches")
  misses = total.misses.with_noun("miss", "misses")
  left = if state.is_over() {
    "game over"
  } else {
    "{state.lives().with_noun("life", "lives")} left"
  }

  """
    Game    {catches} and {misses} in {last_tick * tick_ms} ms: score {state.score()}, {left}
    State   {hex_bytes(state)}

    """
}
