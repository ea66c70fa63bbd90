// Words what the commands print.
import unicode
import ./design { Shape }
import ./wiring { Crossing, Wiring }

fn wiring_summary(wires: Wiring) -> Text {
  shapes = wires.shapes.with_noun("shape", "shapes")
  rows = wires.rows.with_noun("row", "rows")
  columns = wires.columns.with_noun("column", "columns")
  pins = (wires.rows + wires.columns).with_noun("pin", "pins")
  "{shapes} on {rows} and {columns}, using {pins}"
}

// There are fewer rows than columns, so each column wire gets a line.
pub fn wiring_chart(shapes: [Shape], wires: Wiring) -> Text {
  var lines = List<List<Text>>()
  lines.push(List.filled_by(wires.rows + 1, row => if row == 0 { "" } else { "R{row}" }))
  for column in 0..wires.columns {
    var cells: List<Text> = ["C{column + 1}"]
    for row in 0..wires.rows {
      shape = wires.shape_at(Crossing { row, column })
      cells.push(if shape is some(index) { shapes[index].name } else { "-" })
    }

    lines.push(cells)
  }

  "{wiring_summary(wires)}\n\n{unicode.format_table(lines, [])}"
}
