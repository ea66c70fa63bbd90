// One run of a design, with all that's asked of it.
import ./canvas { Canvas }
import ./contrast { Meter }
import ./design { Design }
import ./game { Tally }
import ./gif { Film }
import ./handheld { Handheld }
import ./presses { Script, tick_ms }
import ./report
import ./wiring { Wiring }

pub data Session {
  plan: Design,
  wires: Wiring,
  script: Script,
  has_log: Bool,
  still_ticks: Set<Int>,
  has_film: Bool,
}

// Text goes to `print` and the film to `record`, as the run goes on.
pub fn Session.play<E>(self, print: fn([u8]) fails E, record: fn([u8]) fails E) fails E {
  // What's reported of the game is what a handheld with no screen would have done.
  claim before report.log_line(number, tally, state) {
    tally == handheld.screenless_tally(@plan.start, @plan.moves, @script, number)
      and state == handheld.screenless_state(@plan.start, @plan.moves, @script, number + 1)
  }

  claim before report.game_summary(_, total, state) {
    handheld.is_screenless_total(total, @plan.start, @plan.moves, @script, @script.last_tick + 1)
      and state
        == handheld.screenless_state(@plan.start, @plan.moves, @script, @script.last_tick + 1)
  }

  var device = Handheld.new(@plan, @wires), meter = Meter.new(@wires.shapes)
  var picture = if @has_film or @still_ticks.size > 0 { some(Canvas.new(@plan)) } else { none }
  var movie = if @has_film { some(Film.new(@plan.screen, canvas.palette())) } else { none }
  total = device.play(@plan, @script, (number, tick, now) => {
    meter.watch(tick, now.glass)
    if @has_log and tick.tally != Tally {} { print(report.log_line(number, tick.tally, now.state)) }

    if edit picture is some(screen) {
      if edit movie is some(film) {
        changed = screen.paint(now.glass.darkness)
        film.add(screen.pixels, changed, tick_ms / 10)
        record(film.take_ready())
      }

      if @still_ticks.has(number) {
        _ = screen.paint(now.glass.darkness)
        print("At {number * tick_ms} ms\n{screen.text()}")
      }
    }
  })

  if edit movie is some(film) { record(film.finish()) }
  print(report.game_summary(@script.last_tick, total, device.state))
  print(report.contrast_report(@plan.shapes, device.glass, meter.readings()))
}
