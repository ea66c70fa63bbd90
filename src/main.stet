// The command line, and all of the reading and writing.
import cli
import io
import system
import ./crystal
import ./design { Design }
import ./glass { Glass, Optics }
import ./presses { Script, tick_ms }
import ./rating { Rater, Sag }
import ./report
import ./session { Session }
import ./want { Want }
import ./wiring { Pins, Wiring }

// Wires a pocket game's liquid-crystal shapes to shared pins, and plays it.
data Options {
  pins: Pins?,  // use this many pins in place of the design's
  command: Command,
}

type Command =
  | wire(design: cli.File)                           // print the crossing that each shape gets
  | play(design: cli.File, presses: cli.File, Play)  // run the game, and report on it
  | rate(design: cli.File, Rate)                     // rate it, and find each wiring's best supply

data Play {
  film: cli.File?,    // save every frame as an animated GIF
  log: Bool,          // print each catch and miss, with the state's bytes
  stills: List<u32>,  // print the screen as it is at this time
  supply: u16?,       // use this supply in place of the design's
}

data Rate {
  supply: u16?,         // use this supply in place of the design's
  sag: Sag = 0,         // cover supplies down to this many percent lower
  ghost: Percent = 10,  // the darkest ghost that the table's supplies may give
  want: Want?,          // name the fewest pins that give this contrast
}

type Percent = Int where 0 <= it <= 100

Options is cli.Cli { command as "COMMAND" }
Play is cli.Cli { stills as "--still MS", supply as "--supply MV" }

Rate is cli.Cli {
  supply as "--supply MV", sag as "--sag P", ghost as "--ghost P", want as "--want R"
}

table Trouble | exit_code: u8 {
  refused     | 1
  bad_input   | 2
  lost_output | 3
}

data Failure { trouble: Trouble, message: Text }

fn read_text(path: Path) -> Text fails Failure {
  io.read_text(path) catch e { fail Failure { trouble: :bad_input, message: e.unquoted() } }
}

fn load_design(path: Path, pins: Pins?, supply_mv: u16? = none) -> (Design, Wiring) fails Failure {
  text = read_text(path)
  var plan = design.parse(text) catch e {
    fail Failure { trouble: :refused, message: "design {e}" }
  }

  plan.optics.supply_mv = supply_mv else plan.optics.supply_mv
  wires = wiring.assign(plan.layout, pins else plan.pins) catch e {
    fail Failure { trouble: :refused, message: "{e}" }
  }

  (plan, wires)
}

fn load_presses(path: Path, plan: Design) -> Script fails Failure {
  text = read_text(path)
  presses.parse(text, plan.buttons) catch e {
    fail Failure { trouble: :refused, message: "presses {e}" }
  }
}

fn still_ticks(times_ms: [u32], script: Script) -> Set<Int> fails Failure {
  ticks = times_ms.map(ms => Int(ms) / tick_ms)
  if ticks.any(tick => tick > script.last_tick) {
    fail Failure { trouble: :bad_input, message: "a --still is after the end of the run" }
  }

  Set.of(ticks)
}

// The film is finished and saved even if the text can't be printed, as after `| head`.
fn save_film(game: Session, path: Path, inputs: [Path]) {
  // Any other way of printing ends the program if the pipe is closed, with the film unsaved.
  claim never uses Stdout except [io.write_stdout]

  for input in inputs {
    if io.is_same_file(path, input) {
      fail Failure { trouble: :bad_input, message: "--film would overwrite an input" }
    }
  }

  var print_failure: io.Error? = none
  io.save_with(path, record => game.play(text => print_if_able(text, edit print_failure), record))
  if print_failure is some(failure) { fail failure }
}

// Prints nothing after the first failure, so that the text never has a gap in it.
fn print_if_able(text: [u8], edit failure: io.Error?) {
  if failure is none {
    io.write_stdout(text) catch e { failure = e }
  }
}

fn rate_design(optics: Optics, wires: Wiring, rate: Rate) -> Text fails Failure {
  if wires.shapes == 0 {
    fail Failure { trouble: :refused, message: "the design has no shapes to rate" }
  }

  glass = Glass.new(wires, optics)
  rated = Rater.new(wires, optics, rate.sag).rate(glass.step_mv)
  choices = rating.choices(wires.layout, optics, rate.sag, u16(rate.ghost * crystal.black / 100))
  fewest = rate.want.map(wanted => {
    report.fewest_line(rating.first_to_meet(choices, wanted.hundredths))
  }) else ""

  "{report.rating_summary(glass, rated)}{fewest}\n{report.choice_table(choices)}"
}

fn run(options: Options, print: fn([u8]) fails io.Error) {
  match options.command {
    :wire(design_file) => {
      (plan, wires) = load_design(design_file.path(), options.pins)
      print(report.wiring_chart(plan.shapes, wires))
    }
    :play(design_file, presses_file, play) => {
      (plan, wires) = load_design(design_file.path(), options.pins, play.supply)
      script = load_presses(presses_file.path(), plan)
      game = Session {
        plan,
        wires,
        has_log: play.log,
        still_ticks: still_ticks(play.stills, script),
        script,
        has_film: play.film is not none,
      }

      match play.film {
        some(film) => save_film(game, film.path(), [design_file.path(), presses_file.path()])
        none => game.play(print, _ => {})
      }
    }
    :rate(design_file, rate) => {
      (plan, wires) = load_design(design_file.path(), options.pins, rate.supply)
      print(rate_design(plan.optics, wires, rate))
    }
  }
}

fn main() -> u8 {
  options = cli.read<Options>("handheld") catch e { return cli.report(e) }
  io.with_stdout(print => run(options, print)) catch e {
    failure = match e {
      Failure(failure) => failure
      io.Error(cause) => Failure { trouble: :lost_output, message: cause.unquoted() }
    }

    return io.report(failure.trouble.exit_code, "handheld: {system.unquoted_line(failure.message)}")
  }

  0
}
