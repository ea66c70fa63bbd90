// These tests run the real main on a simulated machine. This file has the helpers for that, and the
// tests of inputs that can't be read. Each other subject has a file such as main_report.tests.
import server/scenarios { CommandResult, run_command, write_file }
import ./printout { Printout }
import ./sample_designs { juggle }

// The machine starts with one file, the design `juggle`.
pub fn with_tool(scene: fn()) {
  scenarios.run(main, autostart: false, files: [("juggle", juggle)], scene)
}

pub fn refusal(exit_code: Int, message: Str) -> CommandResult {
  CommandResult { exit_code, stderr: "handheld: {message}\n" }
}

// Runs a command that has to succeed.
pub fn printed_by(arguments: Str) -> Printout {
  run = run_command(arguments)
  expect run.exit_code == 0 and run.stderr == "" and run.stdout.ends_with("\n")
  Printout { text: run.stdout }
}

// Tests find a summary's lines by label, so their order is checked here, for every run.
fn expect_first_labels(lines: [Text], labels: [Str]) {
  for at, label in labels { expect lines[at].starts_with("{label} ") }
}

pub fn play(plan: Str, script: Str, options: Str = "") -> Printout {
  write_file("played.design", plan)
  write_file("played.presses", script)
  printed = printed_by("play played.design played.presses {options}")
  has_preamble = options.contains("--log") or options.contains("--still")
  lines = if has_preamble { printed.lines_from("Game") } else { printed.lines() }
  expect_first_labels(lines, ["Game", "State", "Wiring", "Scan", "Worst"])
  printed
}

pub fn rate(plan: Str, options: Str = "") -> Printout {
  write_file("rated.design", plan)
  printed = printed_by("rate rated.design {options}")
  expect_first_labels(printed.lines(), ["Wiring", "Scan", "Rated"])
  printed
}

test "a design that's wrong or missing" with scenarios {
  with_tool(() => {
    write_file("bad", "\npins 1")
    expect run_command("wire bad")
      == refusal(1, "design line 2: expected a count of pins from 2 to 65535, but found `1`")
    expect run_command("wire nothing") == refusal(2, "nothing: no such file or folder")
    expect run_command("wire juggle --pins 1").exit_code == 2
  })
}

test "a tenth cell is refused" with scenarios {
  with_tool(() => {
    cells = List.filled_by(10, at => "cell c{at}\n")
    write_file("bad", "screen 9 9\npins 2\n" + cells.join(""))
    expect run_command("wire bad")
      == refusal(1, "design line 12: the state's sixteen bytes have room for only 9 cells")
  })
}

test "presses that are wrong" with scenarios {
  with_tool(() => {
    write_file("presses", "50 jump")
    expect run_command("play juggle presses")
      == refusal(1, "presses line 1: expected one of the design's buttons, but found `jump`")
  })
}

test "presses that are out of order" with scenarios {
  with_tool(() => {
    write_file("game", "screen 9 9\npins 2\nbutton go\n")
    write_file("presses", "100 go\n99 go\n")
    message =
      "presses line 2: expected a time in milliseconds from 100 to 4294967295, but found `99`"
    expect run_command("play game presses") == refusal(1, message)
  })
}
