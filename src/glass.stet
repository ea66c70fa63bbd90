// All of the screen's crystals, wired to the driver.
import ./crystal { Curve, Darkness, Speed }
import ./driver { Driver, Lag }
import ./wiring { Crossing, Wiring }

// The supply is the voltage across a lit shape in its own slot. If it's none, it's trimmed to suit
// the curve.
pub data Optics {
  curve: Curve = Curve { threshold_mv: 1000, saturation_mv: 2000 },
  rise_ms: u16 = 40,
  fall_ms: u16 = 100,
  lag: Lag = 10,
  supply_mv: u16? = none,
}

// Each list has an item for each shape.
pub type Glass {
  pub readonly wires: Wiring,
  pub readonly driver: Driver,
  pub readonly curve: Curve,
  step_mv: u16,
  rise: Speed,
  fall: Speed,
  pub readonly lit: List<Bool>,
  pub readonly rms_mv: List<Int>,
  pub readonly targets: List<Darkness>,
  pub readonly darkness: List<Darkness>,
  is_at_rest: Bool = false,
}

// The crystals start clear, and the picture blank.
pub fn Glass.new(wires: Wiring, optics: Optics) -> Glass {
  scanner = Driver.new(wires.rows, optics.lag)
  step_mv = match optics.supply_mv {
    some(supply_mv) => u16(Int(supply_mv) / scanner.bias)
    none => scanner.step_around(optics.curve.middle_mv())
  }

  var glass = Glass {
    wires,
    driver: scanner,
    curve: optics.curve,
    step_mv,
    rise: crystal.speed(optics.rise_ms),
    fall: crystal.speed(optics.fall_ms),
    lit: List.filled(wires.shapes, false),
    rms_mv: List.filled(wires.shapes, 0),
    targets: List.filled(wires.shapes, Darkness(0)),
    darkness: List.filled(wires.shapes, Darkness(0)),
  }

  glass.scan_columns(_ => false, every_column: true)
  glass
}

pub fn Glass.supply_mv(self) -> Int { Int(@step_mv) * @driver.bias }

// Gives the driver a new picture, which it keeps scanning until the next.
pub fn Glass.show(edit self, is_lit: fn(Size) -> Bool) {
  @scan_columns(is_lit, every_column: false)
}

// A column gets the same voltages in each tick until its picture changes, so it's only scanned
// then.
fn Glass.scan_columns(edit self, is_lit: fn(Size) -> Bool, every_column: Bool) {
  var column_lit = List.filled(@wires.rows, false), energies = List.filled(@wires.rows, 0)
  for column in 0..@wires.columns {
    var has_changed = every_column
    for row in 0..@wires.rows {
      column_lit[row] = false
      shape = @wires.shape_at(Crossing { row, column }) else continue
      column_lit[row] = is_lit(shape)
      has_changed = has_changed or column_lit[row] != @lit[shape]
    }

    if not has_changed { continue }
    @is_at_rest = false
    @driver.scan(column_lit, edit energies)
    for row, energy in energies {
      shape = @wires.shape_at(Crossing { row, column }) else continue
      @lit[shape] = column_lit[row]
      @rms_mv[shape] = @driver.rms_mv(energy, @step_mv)
      @targets[shape] = @curve.darkness(@rms_mv[shape])
    }
  }
}

// Lets one tick of the scan work on the crystals, and returns whether any of them moved.
pub fn Glass.respond(edit self) -> Bool {
  if @is_at_rest { return false }
  @is_at_rest = not approach_all(edit @darkness, @targets, @rise, @fall)
  not @is_at_rest
}

simd fn approach_all(
  edit darkness: [Darkness],
  targets: [Darkness],
  rise: Speed,
  fall: Speed,
) -> Bool {
  require targets.size == darkness.size

  var moving = u16(0)
  for shape, target in targets {
    moving |= darkness[shape] ^ target
    darkness[shape] = crystal.approach(darkness[shape], target, rise, fall)
  }

  moving != 0
}
