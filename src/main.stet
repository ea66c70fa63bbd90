// The command line, and all of the reading and writing.
import cli
import io
import system
import ./design { Design }
import ./report
import ./wiring { Pins, Wiring }

// Wires a pocket game's liquid-crystal shapes to shared pins, and plays it.
data Options {
  pins: Pins?,  // use this many pins in place of the design's
  command: Command,
}

type Command =
  | wire(design: cli.File)  // print the crossing that each shape gets

Options is cli.Cli { command as "COMMAND" }

table Trouble | exit_code: u8 {
  refused     | 1
  bad_input   | 2
  lost_output | 3
}

data Failure { trouble: Trouble, message: Text }

fn read_text(path: Path) -> Text fails Failure {
  io.read_text(path) catch e { fail Failure { trouble: :bad_input, message: e.unquoted() } }
}

fn print(text: Str) fails Failure {
  io.with_stdout(add => add(text)) catch e {
    fail Failure { trouble: :lost_output, message: "the output is incomplete: {e.text()}" }
  }
}

fn load_design(path: Path, pins: Pins?) -> (Design, Wiring) fails Failure {
  text = read_text(path)
  loaded = design.parse(text) catch e { fail Failure { trouble: :refused, message: "design {e}" } }
  wires = wiring.assign(loaded.shapes.size, pins else loaded.pins) catch e {
    fail Failure { trouble: :refused, message: "{e}" }
  }

  (loaded, wires)
}

fn run(options: Options) fails Failure {
  match options.command {
    :wire(file) => {
      (loaded, wires) = load_design(file.path(), options.pins)
      print(report.wiring_chart(loaded.shapes, wires))
    }
  }
}

fn main() -> u8 {
  options = cli.read<Options>("handheld") catch e { return cli.report(e) }
  run(options) catch e {
    return io.report(e.trouble.exit_code, "handheld: {system.unquoted_line(e.message)}")
  }

  0
}
