// What spares do to each command: first `wire`, then `play` and `rate`, and last the refusals.
import server/scenarios { CommandResult, read_file_bytes, run_command, write_file }
import ./main { play, rate, refusal, with_tool }
import ./sample_designs { counter, crowd, every_picture, juggle }

const spared_digits = """
  screen 60 40
  pins 8
  digit tens tens 5 5 24
  spare
  digit ones ones 25 5 24
  spare
  """

test "a spare after each digit starts the next at the top of a column" with scenarios {
  with_tool(() => {
    write_file("game", spared_digits)
    chart = """
      14 shapes and 2 spares on 4 rows and 4 columns, using 8 pins

          R1      R2      R3      R4
      C1  tens.a  tens.b  tens.c  tens.d
      C2  tens.e  tens.f  tens.g  -
      C3  ones.a  ones.b  ones.c  ones.d
      C4  ones.e  ones.f  ones.g  -

      """
    expect run_command("wire game") == CommandResult { stdout: chart }
  })
}

test "spares count before the first shape and after the last" with scenarios {
  with_tool(() => {
    plan = """
      screen 40 20
      pins 6
      art dot
        line 5 0 0
      spare 3
      shape a dot 5 9
      shape b dot 15 9
      spare 1
      spare 2
      """
    write_file("game", plan)
    chart = """
      2 shapes and 6 spares on 2 rows and 4 columns, using 6 pins

          R1  R2
      C1  -   -
      C2  -   a
      C3  b   -
      C4  -   -

      """
    expect run_command("wire game") == CommandResult { stdout: chart }
  })
}

test "a spare is scanned as unlit, and has no line in the report" with scenarios {
  with_tool(() => {
    plan = """
      screen 60 20
      pins 5
      pace 5
      button tap
      cell n
      move beat | | n += 1
      move tap | n has 0 | catch, stop
      move tap | | miss
      art dot
        line 5 0 0
      shape a dot 5 9 | n has 0
      shape b dot 15 9 | n has 1
      shape c dot 25 9 | n has 2
      shape d dot 35 9 | n has 0
      spare
      shape e dot 45 9 | n has 1
      """
    expected = """
      Game    1 catch and 1 miss in 1600 ms: score 1, 2 lives left
      State   02 01 00 01 00 01 05 10 00 00 00 00 00 00 00 00
      Wiring  5 shapes and 1 spare on 2 rows and 3 columns, using 5 pins
      Scan    1/2 duty and 1/2 bias, from 2622 mV
      Worst   b, with a contrast of 9.62:1
      Ghost   b, at 0.9%

      shape  row  column  lit mV     lit  ghost mV  ghost  contrast  reached  trail ms
      a      R1   C1        2009  100.0%       972   0.0%   10.00:1    91.6%       100
      b      R2   C1        1966   99.6%      1056   0.9%    9.62:1    98.5%       200
      c      R1   C2        2009  100.0%       972   0.0%   10.00:1    99.9%       240
      d      R2   C2        1966   99.6%      1056   0.9%    9.62:1    91.7%       100
      e      R2   C3        1966   99.6%       879   0.0%    9.69:1    98.2%       200

      """
    expect play(plan, "120 tap\n220 tap\n1600 end\n").text == expected
  })
}

test "spares aren't drawn, and don't move what is" with scenarios {
  with_tool(() => {
    // With one row, no shape leaks into another.
    write_file("presses", "50 swap\n300 end")
    write_file("spared", juggle.replace("shape ", "spare 2\nshape ") + "\nspare")
    films = ["juggle", "spared"].map(name => {
      expect run_command("play {name} presses --pins 17 --film {name}.gif").exit_code == 0
      read_file_bytes("{name}.gif") else panic("the film was saved")
    })

    expect films[0] == films[1]
  })
}

test "spares count in every wiring of the table" with scenarios {
  with_tool(() => {
    expect rate(spared_digits, "--sag 5 --want 6").lines() == [
      "Wiring  14 shapes and 2 spares on 4 rows and 4 columns, using 8 pins",
      "Scan    1/4 duty and 1/3 bias, from 3294 mV",
      "Rated   lit 82.8%, ghost 9.4%, contrast 3.77:1",
      "Fewest  9 pins, from 3228 mV",
      "",
      "pins  rows  columns  supply mV     lit  ghost  contrast",
      "   8     4        4       3309   83.6%   9.9%    3.87:1",
      "   9     3        6       3228   95.7%   9.8%    6.89:1",
      "  10     2        8       2768   99.7%   3.6%    9.67:1",
      "  17     1       16       2190  100.0%   0.0%   10.00:1",
    ]
  })
}

test "with spares, a rating is still the worst of a run that shows every picture" with scenarios {
  with_tool(() => {
    // On two rows, these put the shapes in the top row, below spares, and some of each.
    gaps = each([0, 1, 1, 1], [1, 1, 1, 1], [0, 2, 1, 1])
    var plan = counter + "lag 30"
    for at, gap in gaps {
      plan = plan.replace("shape s{at}", "spare\n".repeat(gap) + "shape s{at}")
    }

    options = "--pins 6 --supply 2600"
    rated = rate(plan, options)
    expect rated.line("Wiring").contains("on 2 rows")
    played = play(plan, every_picture, options)
    rows = played.rows()
    lit = (rows.min_by(row => row["lit mV"].to_int() else 0) else panic("a shape"))["lit"]
    ghost = (rows.max_by(row => row["ghost mV"].to_int() else 0) else panic("a shape"))["ghost"]
    worst = played.line("Worst")
    contrast = worst.words().last() else panic("a contrast ends the line")
    expect rated.line("Rated") == "Rated   lit {lit}, ghost {ghost}, contrast {contrast}"
  })
}

test "every command counts the spares when it refuses a design" with scenarios {
  with_tool(() => {
    write_file("presses", "0 end")
    (shapes, spares, counted) = each(
      (4, "spare", "4 shapes and 1 spare"),
      (1, "spare 255\n".repeat(4), "1 shape and 1,020 spares"),
      (0, "spare 5", "0 shapes and 5 spares"),
    )
    write_file("crowd", crowd(shapes, 4) + spares)
    expect run_command(each("wire crowd", "play crowd presses", "rate crowd"))
      == refusal(1, "{counted} are too many for 4 pins, whose wires cross at most 4 times")
  })
}

test "a design of only spares has no shapes" with scenarios {
  with_tool(() => {
    write_file("blank", "screen 40 20\npins 6\nspare 4\n")
    write_file("presses", "0 end")
    summary = "0 shapes and 4 spares on 1 row and 4 columns, using 5 pins\n"
    expect run_command("wire blank").stdout.starts_with(summary)
    expect run_command("play blank presses").stdout.contains(summary)
    expect run_command("rate blank") == refusal(1, "the design has no shapes to rate")
  })
}

test "too many spares on a line, and a stroke after one, are refused" with scenarios {
  with_tool(() => {
    write_file("bad", "screen 40 20\npins 40\nspare 256\n")
    expect run_command("wire bad")
      == refusal(1, "design line 3: expected a count of spares from 1 to 255, but found `256`")
    write_file("bad", "screen 40 20\npins 6\nart dot\n  line 5 0 0\nspare\n  line 5 3 3\n")
    expect run_command("wire bad")
      == refusal(1, "design line 6: a stroke has to follow `art` or another stroke")
  })
}
