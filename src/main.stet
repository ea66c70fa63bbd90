// The command line, and all of the reading and writing.
import cli
import io
import system
import ./canvas { Canvas }
import ./contrast { Meter }
import ./design { Design }
import ./game { Tally }
import ./handheld { Handheld }
import ./presses { Script, tick_ms }
import ./report
import ./wiring { Pins, Wiring }

// Wires a pocket game's liquid-crystal shapes to shared pins, and plays it.
data Options {
  pins: Pins?,  // use this many pins in place of the design's
  command: Command,
}

type Command =
  | wire(design: cli.File)                           // print the crossing that each shape gets
  | play(design: cli.File, presses: cli.File, Play)  // run the game, and report on it

data Play {
  log: Bool,          // print each catch and miss, with the state's bytes
  stills: List<u32>,  // print the screen as it is at this time
}

Options is cli.Cli { command as "COMMAND" }
Play is cli.Cli { stills as "--still MS" }

table Trouble | exit_code: u8 {
  refused     | 1
  bad_input   | 2
  lost_output | 3
}

data Failure { trouble: Trouble, message: Text }

fn read_text(path: Path) -> Text fails Failure {
  io.read_text(path) catch e { fail Failure { trouble: :bad_input, message: e.unquoted() } }
}

fn load_design(path: Path, pins: Pins?) -> (Design, Wiring) fails Failure {
  text = read_text(path)
  plan = design.parse(text) catch e { fail Failure { trouble: :refused, message: "design {e}" } }
  wires = wiring.assign(plan.shapes.size, pins else plan.pins) catch e {
    fail Failure { trouble: :refused, message: "{e}" }
  }

  (plan, wires)
}

fn load_presses(path: Path, plan: Design) -> Script fails Failure {
  text = read_text(path)
  presses.parse(text, plan.buttons) catch e {
    fail Failure { trouble: :refused, message: "presses {e}" }
  }
}

fn play(
  plan: Design,
  wires: Wiring,
  script: Script,
  options: Play,
  print: fn([u8]) fails io.Error,
) {
  still_ticks = Set.of(options.stills.map(ms => Int(ms) / tick_ms))
  if still_ticks.any(tick => tick > script.last_tick) {
    fail Failure { trouble: :bad_input, message: "a --still is after the end of the run" }
  }

  var picture = if still_ticks.is_empty() { none } else { some(Canvas.new(plan)) }
  var device = Handheld.new(plan, wires), total = Tally {}, meter = Meter.new(wires.shapes)
  device.play(plan, script, (number, tick, now) => {
    meter.watch(tick, now.glass)
    total.catches += tick.tally.catches
    total.misses += tick.tally.misses
    if options.log and tick.tally != Tally {} {
      print(report.log_line(number, tick.tally, now.state))
    }

    if edit picture is some(screen) and still_ticks.has(number) {
      _ = screen.paint(now.glass.darkness)
      print("At {number * tick_ms} ms\n{screen.text()}")
    }
  })

  print(report.game_summary(script.last_tick, total, device.state))
  print(report.contrast_report(plan.shapes, device.glass, meter.readings))
}

fn run(options: Options, print: fn([u8]) fails io.Error) {
  match options.command {
    :wire(design_file) => {
      (plan, wires) = load_design(design_file.path(), options.pins)
      print(report.wiring_chart(plan.shapes, wires))
    }
    :play(design_file, presses_file, play_options) => {
      (plan, wires) = load_design(design_file.path(), options.pins)
      script = load_presses(presses_file.path(), plan)
      play(plan, wires, script, play_options, print)
    }
  }
}

fn main() -> u8 {
  options = cli.read<Options>("handheld") catch e { return cli.report(e) }
  io.with_stdout(print => run(options, print)) catch e {
    failure = match e {
      Failure(failure) => failure
      io.Error(cause) => Failure { trouble: :lost_output, message: cause.unquoted() }
    }

    return io.report(failure.trouble.exit_code, "handheld: {system.unquoted_line(failure.message)}")
  }

  0
}
