// The chart that `wire` prints, and which designs fit their pins.
import server/scenarios { CommandResult, run_command, write_file }
import ./main { play, printed_by, refusal, with_tool }
import ./sample_designs { crowd }

test "wire prints each shape at its crossing" with scenarios {
  with_tool(() => {
    chart = """
      5 shapes on 2 rows and 3 columns, using 5 pins

          R1     R2
      C1  ball0  ball1
      C2  hand0  hand1
      C3  over   -

      """
    expect run_command("wire juggle") == CommandResult { stdout: chart }
    expect run_command("wire juggle --pins 6").stdout.starts_with("5 shapes on 1 row and 5 columns")
  })
}

test "a digit's shapes run on into the next column" with scenarios {
  with_tool(() => {
    write_file("digits", "screen 60 40\npins 2\ndigit tens tens 5 5 24\ndigit ones ones 25 5 24\n")
    chart = """
      14 shapes on 3 rows and 5 columns, using 8 pins

          R1      R2      R3
      C1  tens.a  tens.b  tens.c
      C2  tens.d  tens.e  tens.f
      C3  tens.g  ones.a  ones.b
      C4  ones.c  ones.d  ones.e
      C5  ones.f  ones.g  -

      """
    expect run_command("wire digits --pins 8") == CommandResult { stdout: chart }
  })
}

test "the chart and the report give each shape the same crossing, and no other shape has it"
    with scenarios {
  with_tool(() => {
    (shapes, pins, rows) = each((7, 8, 1), (11, 7, 3), (20, 9, 4), (56, 15, 7))
    write_file("crowd", crowd(shapes, pins))
    chart =
      printed_by("wire crowd").lines_from("C1").map(line => line.words().map(word => "{word}"))
    expect chart.all(line => line.size == 1 + rows) and rows + chart.size <= pins
    expect chart.flat_map(line => line[1..].filter(name => name != "-"))
      == List.filled_by(shapes, at => "s{at}")
    listed = play(crowd(shapes, pins), "0 end")
      .rows()
      .map(row => "{row["shape"]} {row["row"]} {row["column"]}")
    expect listed == List.filled_by(shapes, at => "s{at} R{at % rows + 1} C{at / rows + 1}")
  })
}

test "a design with too many shapes for its pins is refused" with scenarios {
  with_tool(() => {
    expect run_command("wire juggle --pins 4")
      == refusal(1, "5 shapes are too many for 4 pins, whose wires cross at most 4 times")
  })
}

test "both commands take a full grid and refuse one more shape, wherever the pins are given"
    with scenarios {
  with_tool(() => {
    command = each("wire crowd", "play crowd presses")
    (design_pins, option) = each((17, ""), (2, "--pins 17"), (99, "--pins 17"))
    write_file("presses", "0 end")
    write_file("crowd", crowd(72, design_pins))
    expect run_command("{command} {option}").stdout
      .contains("72 shapes on 8 rows and 9 columns, using 17 pins")
    write_file("crowd", crowd(73, design_pins))
    expect run_command("{command} {option}")
      == refusal(1, "73 shapes are too many for 17 pins, whose wires cross at most 72 times")
  })
}
