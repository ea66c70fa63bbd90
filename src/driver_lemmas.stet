// What follows from the driver's waveform.
part of driver

// What being selected adds to a row's slot.
spec fn Driver.own_slot_energy(self, sweep: Sweep, lit: [Bool], row: Int) -> Int {
  column =
    @lag * column_wire(sweep, lit, row - 1) + (slot_parts - @lag) * column_wire(sweep, lit, row)
  @selection_energy() - 2 * @selected_row_level(sweep) * column
}

proof fn only_own_slot_differs(driver: Driver, sweep: Sweep, lit: [Bool], row: Int, slots: Int) {
  require 0 <= row, 1 <= slots <= lit.size
  claim driver.squared_voltage(sweep, lit, row, slots)
    == slot_parts * slots
      - driver.lag
      + if row < slots { driver.own_slot_energy(sweep, lit, row) } else { 0 }

  if slots > 1 { only_own_slot_differs(driver, sweep, lit, row, slots - 1) }
}

// The two sweeps leave no net voltage on any crystal.
pub proof fn sweeps_cancel(driver: Driver, lit: [Bool], row: Int, slots: Int) {
  claim driver.net_voltage(:positive, lit, row, slots)
      + driver.net_voltage(:negative, lit, row, slots)
    == 0

  if slots > 0 { sweeps_cancel(driver, lit, row, slots - 1) }
}

// A lit shape's own slot gives it at least this much over the dividing energy, and an unlit one's
// this much under.
spec fn Driver.margin(self) -> Int { 8 * (@bias - 1) * (50 - @lag) }

proof fn energy_clears_the_margin(driver: Driver, lit: [Bool], row: Int) {
  require lit.size == driver.rows, 0 <= row < driver.rows
  claim if lit[row] {
    driver.energy(lit, row) >= driver.dividing_energy() + driver.margin()
  } else {
    driver.energy(lit, row) <= driver.dividing_energy() - driver.margin()
  }

  only_own_slot_differs(driver, :positive, lit, row, driver.rows)
  only_own_slot_differs(driver, :negative, lit, row, driver.rows)
}

// The two shapes may be in different columns, with different pictures.
pub proof fn lit_gets_more_millivolts(
  driver: Driver,
  step_mv: Int,
  first: [Bool],
  lit_row: Int,
  lit_mv: Int,
  second: [Bool],
  unlit_row: Int,
  unlit_mv: Int,
) {
  require step_mv >= 0, first.size == driver.rows, second.size == driver.rows
  require first.get(lit_row) == true, second.get(unlit_row) == false
  require driver.is_rms(lit_mv, driver.energy(first, lit_row), step_mv)
  require driver.is_rms(unlit_mv, driver.energy(second, unlit_row), step_mv)
  claim lit_mv >= unlit_mv
  claim if driver.has_headroom(step_mv) { lit_mv > unlit_mv }

  energy_clears_the_margin(driver, first, lit_row)
  energy_clears_the_margin(driver, second, unlit_row)
  (lit_energy, unlit_energy) = (driver.energy(first, lit_row), driver.energy(second, unlit_row))
  parts = 2 * driver.rows * slot_parts
  (squared, margin) = (step_mv * step_mv, driver.margin())
  if driver.has_headroom(step_mv) {
    // An unlit shape gets less than two steps, so one more millivolt costs less than both margins.
    prove step_mv > 0
    prove unlit_energy * squared <= 3 * parts * squared
    prove unlit_mv < 2 * step_mv
    prove margin * step_mv >= 2 * parts
  }
}

// The lag costs the top row its share of a slot, and a row below its opposite twice that. An unlit
// shape below a spare loses nothing, since the column is already at its level.
pub spec fn Driver.energy_bound(self, is_lit: Bool, above: Above) -> Int {
  opaque

  claim result <= 1 << 30 and if above is :edge or @rows > 1 { result >= 0 }

  lost = match above {
    :edge => @lag
    :spare => if is_lit { 2 * @lag } else { 0 }
    :shape => 2 * @lag
  }

  lead = 4 * (@bias - 1) * (slot_parts - lost)
  if is_lit { @dividing_energy() + lead } else { @dividing_energy() - lead }
}

// No picture takes a shape past that bound. Any reaches it, unless it has a like shape above.
pub proof fn energy_is_bounded(driver: Driver, lit: [Bool], row: Int, above: Above) {
  require lit.size == driver.rows, 0 <= row < driver.rows
  require (above is :edge) == (row == 0), above is not :spare or not lit[row - 1]
  claim driver.energy(lit, row) >= 0 and driver.energy_bound(lit[row], above) >= 0
  claim if lit[row] { driver.energy(lit, row) >= driver.energy_bound(true, above) }
  claim if not lit[row] { driver.energy(lit, row) <= driver.energy_bound(false, above) }
  claim if above is not :shape or lit[row - 1] != lit[row] {
    driver.energy(lit, row) == driver.energy_bound(lit[row], above)
  }

  only_own_slot_differs(driver, :positive, lit, row, driver.rows)
  only_own_slot_differs(driver, :negative, lit, row, driver.rows)
}

// More energy or a higher step never gives fewer millivolts.
pub proof fn rms_rises(
  driver: Driver,
  low_mv: Int,
  low_energy: Int,
  low_step_mv: Int,
  high_mv: Int,
  high_energy: Int,
  high_step_mv: Int,
) {
  require 0 <= low_energy <= high_energy, 0 <= low_step_mv <= high_step_mv
  require driver.is_rms(low_mv, low_energy, low_step_mv)
  require driver.is_rms(high_mv, high_energy, high_step_mv)
  claim low_mv <= high_mv
}
