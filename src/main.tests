// These tests run the real main on a simulated machine.
import server/scenarios { CommandResult, read_file, read_file_bytes, run_command, write_file }
import ./gif_reader
import ./printout { Printout }
import ./sample_designs { crowd, juggle }

pub fn with_tool(scene: fn()) {
  scenarios.run(main, autostart: false, files: [("juggle", juggle)], scene)
}

pub fn refusal(exit_code: Int, message: Str) -> CommandResult {
  CommandResult { exit_code, stderr: "handheld: {message}\n" }
}

// Runs a command that has to succeed.
pub fn printed_by(arguments: Str) -> Printout {
  run = run_command(arguments)
  expect run.exit_code == 0 and run.stderr == "" and run.stdout.ends_with("\n")
  Printout { text: run.stdout }
}

// Tests find a summary's lines by label, so their order is checked here, for every run.
fn expect_first_labels(lines: [Text], labels: [Str]) {
  for at, label in labels { expect lines[at].starts_with("{label} ") }
}

pub fn play(plan: Str, script: Str, options: Str = "") -> Printout {
  write_file("played.design", plan)
  write_file("played.presses", script)
  printed = printed_by("play played.design played.presses {options}")
  has_preamble = options.contains("--log") or options.contains("--still")
  lines = if has_preamble { printed.lines_from("Game") } else { printed.lines() }
  expect_first_labels(lines, ["Game", "State", "Wiring", "Scan", "Worst"])
  printed
}

pub fn rate(plan: Str, options: Str = "") -> Printout {
  write_file("rated.design", plan)
  printed = printed_by("rate rated.design {options}")
  expect_first_labels(printed.lines(), ["Wiring", "Scan", "Rated"])
  printed
}

test "wire prints each shape at its crossing" with scenarios {
  with_tool(() => {
    chart = """
      5 shapes on 2 rows and 3 columns, using 5 pins

          R1     R2
      C1  ball0  ball1
      C2  hand0  hand1
      C3  over   -

      """
    expect run_command("wire juggle") == CommandResult { stdout: chart }
    expect run_command("wire juggle --pins 6").stdout.starts_with("5 shapes on 1 row and 5 columns")
  })
}

test "a design with too many shapes for its pins is refused" with scenarios {
  with_tool(() => {
    expect run_command("wire juggle --pins 4")
      == refusal(1, "5 shapes are too many for 4 pins, whose wires cross at most 4 times")
  })
}

test "a design that's wrong or missing" with scenarios {
  with_tool(() => {
    write_file("bad", "\npins 1")
    expect run_command("wire bad")
      == refusal(1, "design line 2: expected a count of pins from 2 to 65535, but found `1`")
    expect run_command("wire nothing") == refusal(2, "nothing: no such file or folder")
    expect run_command("wire juggle --pins 1").exit_code == 2
  })
}

test "presses that are wrong" with scenarios {
  with_tool(() => {
    write_file("presses", "50 jump")
    expect run_command("play juggle presses")
      == refusal(1, "presses line 1: expected one of the design's buttons, but found `jump`")
  })
}

test "stills show the ball fading from one side as it darkens on the other" with scenarios {
  with_tool(() => {
    write_file("juggle", juggle + "\ncrystal 800 1500\nsupply 2000\nlag 0\nrise 20\nfall 20")
    write_file("presses", "200 end")
    stills = run_command("play juggle presses --still 119 --still 60 --still 80").stdout.lines()
    expect stills[..9] == [
      "At 60 ms", "%%", "%%::",
      "At 80 ms", "==  ++", "%%..  ..",
      "At 100 ms", "::  ##", "%%..  ::",
    ]
    expect run_command("play juggle presses --still 220")
      == refusal(2, "a --still is after the end of the run")
  })
}

test "the film has each tick's shades" with scenarios {
  with_tool(() => {
    write_file("juggle", juggle + "\ncrystal 800 1500\nsupply 2000\nlag 0\nrise 20\nfall 20")
    write_file("presses", "100 end")
    without_film = run_command("play juggle presses --still 60")
    expect run_command("play juggle presses --still 60 --film out.gif") == without_film
    frames = gif_reader.frames(read_file_bytes("out.gif") else panic("the film was saved"))

    // These are the two places of the ball, in 35ths of black.
    expect frames.map(frame => frame.pixels[0]) == [18, 26, 31, 33, 16, 8]
    expect frames.map(frame => frame.pixels[4]) == [0, 0, 0, 0, 18, 26]
    expect frames.all(frame => frame.delay_cs == 2)
  })
}

test "a film that can't be saved" with scenarios {
  with_tool(() => {
    write_file("presses", "100 end")
    input = each("juggle", "./presses")
    expect run_command("play juggle presses --film {input}")
      == refusal(2, "--film would overwrite an input")
    expect read_file("juggle") == juggle and read_file("presses") == "100 end"
    expect run_command("play juggle presses --film no/out.gif")
      == refusal(3, "no/out.gif: no such file or folder")
  })
}

test "the chart and the report give each shape the same crossing, and no other shape has it"
    with scenarios {
  with_tool(() => {
    (shapes, pins, rows) = each((7, 8, 1), (11, 7, 3), (20, 9, 4), (56, 15, 7))
    write_file("crowd", crowd(shapes, pins))
    chart =
      printed_by("wire crowd").lines_from("C1").map(line => line.words().map(word => "{word}"))
    expect chart.all(line => line.size == 1 + rows) and rows + chart.size <= pins
    expect chart.flat_map(line => line[1..].filter(name => name != "-"))
      == List.filled_by(shapes, at => "s{at}")
    listed = play(crowd(shapes, pins), "0 end")
      .rows()
      .map(row => "{row["shape"]} {row["row"]} {row["column"]}")
    expect listed == List.filled_by(shapes, at => "s{at} R{at % rows + 1} C{at / rows + 1}")
  })
}

test "both commands take a full grid and refuse one more shape, wherever the pins are given"
    with scenarios {
  with_tool(() => {
    command = each("wire crowd", "play crowd presses")
    (design_pins, option) = each((17, ""), (2, "--pins 17"), (99, "--pins 17"))
    write_file("presses", "0 end")
    write_file("crowd", crowd(72, design_pins))
    expect run_command("{command} {option}").stdout
      .contains("72 shapes on 8 rows and 9 columns, using 17 pins")
    write_file("crowd", crowd(73, design_pins))
    expect run_command("{command} {option}")
      == refusal(1, "73 shapes are too many for 17 pins, whose wires cross at most 72 times")
  })
}

test "a still can be of the run's last tick" with scenarios {
  with_tool(() => {
    write_file("presses", "200 end")
    expect run_command("play juggle presses --still 219").stdout.starts_with("At 200 ms\n")
  })
}
