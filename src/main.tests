// These tests run the real main on a simulated machine.
import server/scenarios { CommandResult, read_file, read_file_bytes, run_command, write_file }
import ./gif_reader
import ./printout { Printout }
import ./sample_designs { crowd, juggle, tiny }

pub fn with_tool(scene: fn()) {
  scenarios.run(main, autostart: false, files: [("juggle", juggle)], scene)
}

pub fn refusal(exit_code: Int, message: Str) -> CommandResult {
  CommandResult { exit_code, stderr: "handheld: {message}\n" }
}

// Runs a command that has to succeed.
pub fn printed_by(arguments: Str) -> Printout {
  run = run_command(arguments)
  expect run.exit_code == 0 and run.stderr == "" and run.stdout.ends_with("\n")
  Printout { text: run.stdout }
}

// Tests find a summary's lines by label, so their order is checked here, for every run.
fn expect_first_labels(lines: [Text], labels: [Str]) {
  for at, label in labels { expect lines[at].starts_with("{label} ") }
}

pub fn play(plan: Str, script: Str, options: Str = "") -> Printout {
  write_file("played.design", plan)
  write_file("played.presses", script)
  printed = printed_by("play played.design played.presses {options}")
  has_preamble = options.contains("--log") or options.contains("--still")
  lines = if has_preamble { printed.lines_from("Game") } else { printed.lines() }
  expect_first_labels(lines, ["Game", "State", "Wiring", "Scan", "Worst"])
  printed
}

pub fn rate(plan: Str, options: Str = "") -> Printout {
  write_file("rated.design", plan)
  printed = printed_by("rate rated.design {options}")
  expect_first_labels(printed.lines(), ["Wiring", "Scan", "Rated"])
  printed
}

test "wire prints each shape at its crossing" with scenarios {
  with_tool(() => {
    chart = """
      5 shapes on 2 rows and 3 columns, using 5 pins

          R1     R2
      C1  ball0  ball1
      C2  hand0  hand1
      C3  over   -

      """
    expect run_command("wire juggle") == CommandResult { stdout: chart }
    expect run_command("wire juggle --pins 6").stdout.starts_with("5 shapes on 1 row and 5 columns")
  })
}

test "a design with too many shapes for its pins is refused" with scenarios {
  with_tool(() => {
    expect run_command("wire juggle --pins 4")
      == refusal(1, "5 shapes are too many for 4 pins, whose wires cross at most 4 times")
  })
}

test "a design that's wrong or missing" with scenarios {
  with_tool(() => {
    write_file("bad", "\npins 1")
    expect run_command("wire bad")
      == refusal(1, "design line 2: expected a count of pins from 2 to 65535, but found `1`")
    expect run_command("wire nothing") == refusal(2, "nothing: no such file or folder")
    expect run_command("wire juggle --pins 1").exit_code == 2
  })
}

test "play logs each catch and miss, until the game is over" with scenarios {
  with_tool(() => {
    write_file("presses", "50 swap\n150 swap\n900 end")
    log = [
      "     80 ms  catch  02 01 00 01 00 00 05 01 01 00 00 00 00 00 00 00\n",
      "    180 ms  catch  02 02 00 01 00 00 05 00 00 00 00 00 00 00 00 00\n",
      "    280 ms  miss   01 02 00 01 00 00 05 00 01 00 00 00 00 00 00 00\n",
      "    380 ms  catch  01 03 00 01 00 00 05 00 00 00 00 00 00 00 00 00\n",
      "    480 ms  miss   00 03 00 01 00 00 05 00 01 00 00 00 00 00 00 00\n",
    ].join("")
    summary = """
      Game    3 catches and 2 misses in 900 ms: score 3, game over
      State   00 03 00 01 00 00 05 00 01 00 00 00 00 00 00 00

      """
    expect run_command("play juggle presses").stdout.starts_with(summary)
    expect run_command("play juggle presses --log").stdout.starts_with(log + summary)
  })
}

test "presses that are wrong" with scenarios {
  with_tool(() => {
    write_file("presses", "50 jump")
    expect run_command("play juggle presses")
      == refusal(1, "presses line 1: expected one of the design's buttons, but found `jump`")
  })
}

test "stills show the ball fading from one side as it darkens on the other" with scenarios {
  with_tool(() => {
    write_file("juggle", juggle + "\ncrystal 800 1500\nsupply 2000\nlag 0\nrise 20\nfall 20")
    write_file("presses", "200 end")
    stills = run_command("play juggle presses --still 119 --still 60 --still 80").stdout.lines()
    expect stills[..9] == [
      "At 60 ms", "%%", "%%::",
      "At 80 ms", "==  ++", "%%..  ..",
      "At 100 ms", "::  ##", "%%..  ::",
    ]
    expect run_command("play juggle presses --still 220")
      == refusal(2, "a --still is after the end of the run")
  })
}

test "the film has each tick's shades" with scenarios {
  with_tool(() => {
    write_file("juggle", juggle + "\ncrystal 800 1500\nsupply 2000\nlag 0\nrise 20\nfall 20")
    write_file("presses", "100 end")
    without_film = run_command("play juggle presses --still 60")
    expect run_command("play juggle presses --still 60 --film out.gif") == without_film
    frames = gif_reader.frames(read_file_bytes("out.gif") else panic("the film was saved"))

    // These are the two places of the ball, in 35ths of black.
    expect frames.map(frame => frame.pixels[0]) == [18, 26, 31, 33, 16, 8]
    expect frames.map(frame => frame.pixels[4]) == [0, 0, 0, 0, 18, 26]
    expect frames.all(frame => frame.delay_cs == 2)
  })
}

test "a film that can't be saved" with scenarios {
  with_tool(() => {
    write_file("presses", "100 end")
    input = each("juggle", "./presses")
    expect run_command("play juggle presses --film {input}")
      == refusal(2, "--film would overwrite an input")
    expect read_file("juggle") == juggle and read_file("presses") == "100 end"
    expect run_command("play juggle presses --film no/out.gif")
      == refusal(3, "no/out.gif: no such file or folder")
  })
}

test "the chart and the report give each shape the same crossing, and no other shape has it"
    with scenarios {
  with_tool(() => {
    (shapes, pins, rows) = each((7, 8, 1), (11, 7, 3), (20, 9, 4), (56, 15, 7))
    write_file("crowd", crowd(shapes, pins))
    chart =
      printed_by("wire crowd").lines_from("C1").map(line => line.words().map(word => "{word}"))
    expect chart.all(line => line.size == 1 + rows) and rows + chart.size <= pins
    expect chart.flat_map(line => line[1..].filter(name => name != "-"))
      == List.filled_by(shapes, at => "s{at}")
    listed = play(crowd(shapes, pins), "0 end")
      .rows()
      .map(row => "{row["shape"]} {row["row"]} {row["column"]}")
    expect listed == List.filled_by(shapes, at => "s{at} R{at % rows + 1} C{at / rows + 1}")
  })
}

test "both commands take a full grid and refuse one more shape, wherever the pins are given"
    with scenarios {
  with_tool(() => {
    command = each("wire crowd", "play crowd presses")
    (design_pins, option) = each((17, ""), (2, "--pins 17"), (99, "--pins 17"))
    write_file("presses", "0 end")
    write_file("crowd", crowd(72, design_pins))
    expect run_command("{command} {option}").stdout
      .contains("72 shapes on 8 rows and 9 columns, using 17 pins")
    write_file("crowd", crowd(73, design_pins))
    expect run_command("{command} {option}")
      == refusal(1, "73 shapes are too many for 17 pins, whose wires cross at most 72 times")
  })
}

test "the log has every catch and miss of a busy tick" with scenarios {
  with_tool(() => {
    rules = "button hit\nbutton drop\nmove hit || catch\nmove drop || miss"
    script = "0 hit\n1 drop\n20 hit\n20 drop\n20 hit\n20 drop\n20 hit\n20 end"
    expect play(tiny(rules), script, "--log").lines_before("State") == [
      "      0 ms  catch miss  02 01 00 01 00 01 19 00 00 00 00 00 00 00 00 00",
      "     20 ms  catch catch miss miss  00 03 00 01 00 01 19 00 00 00 00 00 00 00 00 00",
      "Game    3 catches and 3 misses in 20 ms: score 3, game over",
    ]
  })
}

test "a still can be of the run's last tick" with scenarios {
  with_tool(() => {
    write_file("presses", "200 end")
    expect run_command("play juggle presses --still 219").stdout.starts_with("At 200 ms\n")
  })
}

// With `pace 1` this is 65,535 beats, which bring the dice back to their seed.
const whole_cycle = "1310680 end"

test "a fruit machine pays on three 3s" with scenarios {
  with_tool(() => {
    machine = """
      pace 1
      cell a
      cell b
      cell c
      cell won
      move beat |                              | a roll 8, b roll 8, c roll 8
      move beat | a = 3, b = 3, c = 3, won = 0 | catch, won = 1
      move beat |                              | a = 0, b = 0, c = 0
      """
    expect play(tiny(machine), whole_cycle).lines_before("Wiring") == [
      "Game    1 catch and 0 misses in 1310680 ms: score 1, 3 lives left",
      "State   03 01 00 01 00 00 01 00 00 00 01 00 00 00 00 00",
    ]
  })
}

test "reels of 8 show three of each number" with scenarios {
  with_tool(() => {
    machine = """
      pace 1
      seed 2027
      cell a
      cell b
      cell c
      cell bit
      cell seen
      move beat |              | a roll 8, b roll 8, c roll 8
      move beat | a = b, b = c | bit = 1, bit <<= a, seen or= bit
      move beat |              | a = 0, b = 0, c = 0, bit = 0
      """
    expect play(tiny(machine), whole_cycle).line("State")
      == "State   03 00 00 eb 07 00 01 00 00 00 00 ff 00 00 00 00"
  })
}

test "reels of 16 show three of each number" with scenarios {
  with_tool(() => {
    machine = """
      pace 1
      cell a
      cell b
      cell c
      cell bit
      cell low
      cell high
      # Four rolls to a beat, so that the three start from every seed in turn.
      move beat |                      | bit roll 1, a roll 16, b roll 16, c roll 16
      move beat | a = b, b = c, a < 8  | bit = 1, bit <<= a, low or= bit
      move beat | a = b, b = c, a >= 8 | a -= 8, bit = 1, bit <<= a, high or= bit
      move beat |                      | a = 0, b = 0, c = 0, bit = 0
      """
    expect play(tiny(machine), whole_cycle).line("State")
      == "State   03 00 00 01 00 00 01 00 00 00 00 ff ff 00 00 00"
  })
}

test "a roll of 5 gives its top number on just a fifth of the seeds" with scenarios {
  with_tool(() => {
    rules = "pace 1\ncell a\nmove beat || a roll 5\nmove beat | a = 4 | catch\nmove beat || a = 0"
    expect play(tiny(rules), whole_cycle).lines_before("Wiring") == [
      "Game    13,107 catches and 0 misses in 1310680 ms: score 3107, 3 lives left",
      "State   03 23 0c 01 00 00 01 00 00 00 00 00 00 00 00 00",
    ]
  })
}

test "the log shows the dice take one step for each roll, even of 1" with scenarios {
  with_tool(() => {
    rules = """
      seed 2027
      button spin
      cell a
      cell b 9
      move spin |              | a roll 6, b roll 1
      move spin | a < 6, b = 0 | catch, a = 0
      """
    expect play(tiny(rules), "100 spin\n300 spin\n300 spin", "--log").lines_before("Wiring") == [
      "    100 ms  catch  03 01 00 66 8f 06 19 00 00 00 00 00 00 00 00 00",
      "    300 ms  catch catch  03 03 00 b3 43 10 19 00 00 00 00 00 00 00 00 00",
      "Game    3 catches and 0 misses in 1300 ms: score 3, 3 lives left",
      "State   03 03 00 b3 43 10 19 00 00 00 00 00 00 00 00 00",
    ]
  })
}

test "a game that keeps speeding up ends with a beat on every tick" with scenarios {
  with_tool(() => {
    printed = play(tiny("pace 10\nmove beat | | catch, pace -= 3"), "1000 end", "--log")
    beats_ms = printed.lines_before("Game").map(line => "{line.cut_text(" ms").0.trim()}")
    expect beats_ms.size == 33 and beats_ms[..6].join(" ") == "180 320 400 420 440 460"
    expect printed.lines_from("Game") == [
      "Game    33 catches and 0 misses in 1000 ms: score 33, 3 lives left",
      "State   03 21 00 01 00 00 00 00 00 00 00 00 00 00 00 00",
      "Wiring  0 shapes on 1 row and 0 columns, using 1 pin",
      "Scan    1/1 duty and 1/2 bias, from 3000 mV",
      "Worst   unknown, as no shape was both lit and unlit",
      "",
      "shape  row  column  lit mV  lit  ghost mV  ghost  contrast  reached  trail ms",
    ]
  })
}

test "later actions see a pace that has stopped at an end" with scenarios {
  with_tool(() => {
    rules = """
      pace 200
      button go
      cell sum
      cell doubled
      cell far
      cell zero 9
      cell exact
      move go | | pace += 100, sum = pace
      move go | | pace = 128, pace <<= 1, doubled = pace
      move go | | pace = 1, pace <<= 255, far = pace
      move go | | pace = 0, pace <<= 255, zero = pace
      move go | | pace = 127, pace <<= 1, exact = pace
      """
    expect play(tiny(rules), "100 go\n200 end").line("State")
      == "State   03 00 00 01 00 0b fe ff ff ff 00 fe 00 00 00 00"
  })
}

test "the designer's own cells wrap" with scenarios {
  with_tool(() => {
    rules = """
      button go
      cell down 1
      cell up 200
      cell bits 129
      move go | | down -= 3, up += 100, bits <<= 1
      """
    expect play(tiny(rules), "100 go\n200 end").line("State")
      == "State   03 00 00 01 00 0b 19 fe 2c 02 00 00 00 00 00 00"
  })
}
