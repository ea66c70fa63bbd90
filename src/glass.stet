// All of the screen's crystals, wired to the driver.
import ./crystal { Curve, Darkness, Speed }
import ./driver { Driver, Lag }
import ./wiring { Column, Crossing, Wiring }

// The supply is the voltage across a lit shape in its own slot. If it's none, it's trimmed to suit
// the curve.
pub data Optics {
  curve: Curve = Curve { threshold_mv: 1000, saturation_mv: 2000 },
  rise_ms: u16 = 40,
  fall_ms: u16 = 100,
  lag: Lag = 10,
  supply_mv: u16? = none,
}

// Each list but `columns` has an item for each shape.
pub type Glass {
  pub readonly wires: Wiring,
  pub readonly driver: Driver,
  pub readonly curve: Curve,
  pub readonly step_mv: u16,
  columns: List<Column>,
  rise: Speed,
  fall: Speed,
  pub readonly lit: List<Bool>,
  pub readonly rms_mv: List<Int>,
  pub readonly targets: List<Darkness>,
  pub readonly darkness: List<Darkness>,
  is_at_rest: Bool = false,
}
  claim @driver.rows == @wires.rows and @lit.size == @wires.shapes and @rms_mv.size == @wires.shapes
  claim @targets.size == @wires.shapes and @darkness.size == @wires.shapes
  claim @wires.are_its_columns(@columns)

  // Each crystal has the voltage of its own crossing, in a scan of the present picture.
  claim every shape in 0..@wires.shapes {
    @driver.is_rms(
      @rms_mv[shape],
      energy_at(@wires.crossing(shape), @wires, @driver, @lit),
      @step_mv,
    )
  }

  claim every shape in 0..@wires.shapes { @targets[shape] == @curve.darkness(@rms_mv[shape]) }
  claim if @is_at_rest { @darkness == @targets }

spec fn energy_at(crossing: Crossing, wires: Wiring, driver: Driver, lit: [Bool]) -> Int {
  driver.energy(column_picture(crossing.column, wires, lit), crossing.row)
}

// Which of a column's crossings have a lit shape, from the top.
spec fn column_picture(column: Int, wires: Wiring, lit: [Bool]) -> [Bool] {
  range_list(0, wires.rows).map(row => is_lit_at(column * wires.rows + row, wires, lit))
}

// A place that has no shape is never lit.
spec fn is_lit_at(place: Int, wires: Wiring, lit: [Bool]) -> Bool {
  any shape, taken in wires.layout.places { taken == place and lit.get(shape) == true }
}

// The crystals start clear, and the picture blank.
pub fn Glass.new(wires: Wiring, optics: Optics) -> Glass {
  claim identical(result.wires, wires)

  scanner = Driver.new(wires.rows, optics.lag)
  step_mv = match optics.supply_mv {
    some(supply_mv) => u16(Int(supply_mv) / scanner.bias)
    none => scanner.step_around(optics.curve.middle_mv())
  }

  // Every column is the same while it's blank.
  var energies = List.filled(wires.rows, 0)
  scanner.scan(List.filled(wires.rows, false), edit energies)
  rms_mv = List.filled_by(wires.shapes, shape => {
    scanner.rms_mv(energies[wires.crossing(shape).row], step_mv)
  })

  Glass {
    wires,
    driver: scanner,
    curve: optics.curve,
    step_mv,
    columns: wires.shapes_by_column(),
    rise: crystal.speed(optics.rise_ms),
    fall: crystal.speed(optics.fall_ms),
    lit: List.filled(wires.shapes, false),
    targets: rms_mv.map(mv => optics.curve.darkness(mv)),
    rms_mv,
    darkness: List.filled(wires.shapes, Darkness(0)),
  }
}

pub fn Glass.supply_mv(self) -> Int { @driver.supply_mv(@step_mv) }

// Gives the driver a new picture, which it keeps scanning until the next. A column gets the same
// voltages in each tick until its picture changes, so it's only scanned then.
pub fn Glass.show(edit self, is_lit: fn(Size) -> Bool) {
  claim every shape in 0..@wires.shapes { @lit[shape] == is_lit(shape) }
  claim @darkness == old @darkness and identical(@wires, old @wires)

  var column_lit = List.filled(@wires.rows, false), energies = List.filled(@wires.rows, 0)
  for number in 0..@columns.size {
    invariant every shape, place in @wires.layout.places {
      if place < number * @wires.rows { @lit[shape] == is_lit(shape) }
    }

    column = @columns[number]
    has_changed = @build_picture(column, is_lit, edit column_lit)
    if has_changed { @scan_column(column, column_lit, edit energies) }
  }
}

// It has an item for each of the column's rows, and only a row that has a shape may be lit.
spec fn is_picture_for(column_lit: [Bool], column: Column, wires: Wiring) -> Bool {
  column_lit.size == wires.rows and every row, is_lit in column_lit {
    if is_lit { wires.layout.places.has(column.number * wires.rows + row) }
  }
}

// Returns whether the picture differs from the one that the column has now. Looking for that in a
// pass of its own is slower.
fn Glass.build_picture(
  self,
  column: Column,
  is_lit: fn(Size) -> Bool,
  edit column_lit: [Bool],
) -> Bool {
  proved require @wires.has_column(column) and column_lit.size == @wires.rows
  claim is_picture_for(column_lit, column, @wires)
  claim every shape in column.first_shape..column.end_shape {
    column_lit[@wires.row_in(column, shape)] == is_lit(shape)
  }

  claim result
    or every shape in column.first_shape..column.end_shape { @lit[shape] == is_lit(shape) }

  column_lit.fill(false)
  var has_changed = false
  for shape in column.first_shape..column.end_shape {
    is_now_lit = is_lit(shape)
    column_lit[@wires.row_in(column, shape)] = is_now_lit
    has_changed = has_changed or is_now_lit != @lit[shape]
  }

  has_changed
}

fn Glass.scan_column(edit self, column: Column, column_lit: [Bool], edit energies: [Int]) {
  proved require @wires.has_column(column) and is_picture_for(column_lit, column, @wires)
  claim @darkness == old @darkness and identical(@wires, old @wires)
  claim every shape in 0..@wires.shapes {
    @lit[shape]
      == if column.first_shape <= shape < column.end_shape {
        column_lit[@wires.row_in(column, shape)]
      } else {
        old @lit[shape]
      }
  }

  @is_at_rest = false
  @driver.scan(column_lit, edit energies)
  for shape in column.first_shape..column.end_shape {
    invariant every other in 0..@wires.shapes {
      if column.first_shape <= other < shape {
        row = @wires.row_in(column, other)
        @lit[other] == column_lit[row] and @driver.is_rms(@rms_mv[other], energies[row], @step_mv)
      } else {
        @lit[other] == old @lit[other] and @rms_mv[other] == old @rms_mv[other]
      }
    }

    row = @wires.row_in(column, shape)
    @lit[shape] = column_lit[row]
    @rms_mv[shape] = @driver.rms_mv(energies[row], @step_mv)
    @targets[shape] = @curve.darkness(@rms_mv[shape])
  }

  // This column now has the picture that was scanned. No other's has changed, so their voltages
  // are still right.
  prove column_picture(column.number, @wires, @lit) == column_lit
  prove every other in 0..@wires.columns {
    if other != column.number {
      column_picture(other, @wires, @lit) == column_picture(other, @wires, old @lit)
    }
  }
}

// Lets one tick of the scan work on the crystals, and returns whether any of them moved.
pub fn Glass.respond(edit self) -> Bool {
  claim @lit == old @lit and @targets == old @targets
  claim result == (@darkness != old @darkness)
  claim every shape, target in @targets {
    crystal.is_step(old @darkness[shape], @darkness[shape], target)
  }

  if @is_at_rest { return false }
  @is_at_rest = not approach_all(edit @darkness, @targets, @rise, @fall)
  not @is_at_rest
}

simd fn approach_all(
  edit darkness: [Darkness],
  targets: [Darkness],
  rise: Speed,
  fall: Speed,
) -> Bool {
  require targets.size == darkness.size
  claim every shape, target in targets {
    crystal.is_step(old darkness[shape], darkness[shape], target)
  }

  claim result == any shape, target in targets { old darkness[shape] != target }

  var moving = u16(0)
  for shape, target in targets {
    moving |= darkness[shape] ^ target
    darkness[shape] = crystal.approach(darkness[shape], target, rise, fall)
  }

  moving != 0
}

// This holds across the whole glass, whatever the picture and whichever columns were last scanned.
pub proof fn lit_is_driven_harder(glass: Glass, lit: Size, unlit: Size) {
  require glass.lit.get(lit) == true, glass.lit.get(unlit) == false
  claim glass.rms_mv[lit] >= glass.rms_mv[unlit] and glass.targets[lit] >= glass.targets[unlit]
  claim if glass.driver.has_headroom(glass.step_mv) { glass.rms_mv[lit] > glass.rms_mv[unlit] }

  (first, second) = (glass.wires.crossing(lit), glass.wires.crossing(unlit))
  driver.lit_gets_more_millivolts(
    glass.driver,
    glass.step_mv,
    column_picture(first.column, glass.wires, glass.lit),
    first.row,
    glass.rms_mv[lit],
    column_picture(second.column, glass.wires, glass.lit),
    second.row,
    glass.rms_mv[unlit],
  )
  crystal.more_voltage_is_never_lighter(glass.curve, glass.rms_mv[unlit], glass.rms_mv[lit])
}

// In any picture, a shape's voltage is no worse than `bound_mv`, which the driver's bound gives.
// It's just that if no shape is above it, or the one that is is its opposite.
pub proof fn voltage_is_bounded(glass: Glass, shape: Size, bound_mv: Int) {
  require shape < glass.wires.shapes
  require glass.driver.is_rms(
    bound_mv,
    glass.driver.energy_bound(glass.lit[shape], glass.wires.above(shape)),
    glass.step_mv,
  )
  claim if glass.lit[shape] {
    glass.rms_mv[shape] >= bound_mv
  } else {
    glass.rms_mv[shape] <= bound_mv
  }

  claim if glass.is_at_its_worst(shape) { glass.rms_mv[shape] == bound_mv }

  crossing = glass.wires.crossing(shape)
  picture = column_picture(crossing.column, glass.wires, glass.lit)
  driver.energy_is_bounded(glass.driver, picture, crossing.row, glass.wires.above(shape))
  (mv, step_mv) = (glass.rms_mv[shape], glass.step_mv)
  (energy, bound) = (
    glass.driver.energy(picture, crossing.row),
    glass.driver.energy_bound(glass.lit[shape], glass.wires.above(shape)),
  )
  if bound <= energy {
    driver.rms_rises(glass.driver, bound_mv, bound, step_mv, mv, energy, step_mv)
  }

  if energy <= bound {
    driver.rms_rises(glass.driver, mv, energy, step_mv, bound_mv, bound, step_mv)
  }
}

pub spec fn Glass.is_at_its_worst(self, shape: Size) -> Bool {
  @wires.above(shape) is not :shape or @lit.get(shape - 1) != @lit.get(shape)
}
