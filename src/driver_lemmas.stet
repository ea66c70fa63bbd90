// What follows from the driver's waveform.
part of driver

// What being selected adds to a row's slot.
spec fn Driver.own_slot_energy(self, sweep: Sweep, lit: [Bool], row: Int) -> Int {
  column =
    @lag * column_wire(sweep, lit, row - 1) + (slot_parts - @lag) * column_wire(sweep, lit, row)
  @selection_energy() - 2 * @selected_row_level(sweep) * column
}

proof fn only_own_slot_differs(driver: Driver, sweep: Sweep, lit: [Bool], row: Int, slots: Int) {
  require 0 <= row, 1 <= slots <= lit.size
  claim driver.squared_voltage(sweep, lit, row, slots)
    == slot_parts * slots
      - driver.lag
      + if row < slots { driver.own_slot_energy(sweep, lit, row) } else { 0 }

  if slots > 1 { only_own_slot_differs(driver, sweep, lit, row, slots - 1) }
}

// The two sweeps leave no net voltage on any crystal.
pub proof fn sweeps_cancel(driver: Driver, lit: [Bool], row: Int, slots: Int) {
  claim driver.net_voltage(:positive, lit, row, slots)
      + driver.net_voltage(:negative, lit, row, slots)
    == 0

  if slots > 0 { sweeps_cancel(driver, lit, row, slots - 1) }
}

// A lit shape's own slot gives it at least this much over the dividing energy, and an unlit one's
// this much under.
spec fn Driver.margin(self) -> Int { 8 * (@bias - 1) * (50 - @lag) }

proof fn energy_clears_the_margin(driver: Driver, lit: [Bool], row: Int) {
  require lit.size == driver.rows, 0 <= row < driver.rows
  claim if lit[row] {
    driver.energy(lit, row) >= driver.dividing_energy() + driver.margin()
  } else {
    driver.energy(lit, row) <= driver.dividing_energy() - driver.margin()
  }

  only_own_slot_differs(driver, :positive, lit, row, driver.rows)
  only_own_slot_differs(driver, :negative, lit, row, driver.rows)
}

// The two shapes may be in different columns, with different pictures.
pub proof fn lit_gets_more_millivolts(
  driver: Driver,
  step_mv: Int,
  first: [Bool],
  lit_row: Int,
  lit_mv: Int,
  second: [Bool],
  unlit_row: Int,
  unlit_mv: Int,
) {
  require step_mv >= 0, first.size == driver.rows, second.size == driver.rows
  require first.get(lit_row) == true, second.get(unlit_row) == false
  require driver.is_rms(lit_mv, driver.energy(first, lit_row), step_mv)
  require driver.is_rms(unlit_mv, driver.energy(second, unlit_row), step_mv)
  claim lit_mv >= unlit_mv
  claim if driver.has_headroom(step_mv) { lit_mv > unlit_mv }

  energy_clears_the_margin(driver, first, lit_row)
  energy_clears_the_margin(driver, second, unlit_row)
  (lit_energy, unlit_energy) = (driver.energy(first, lit_row), driver.energy(second, unlit_row))
  parts = 2 * driver.rows * slot_parts
  (squared, margin) = (step_mv * step_mv, driver.margin())
  if driver.has_headroom(step_mv) {
    // An unlit shape gets less than two steps, so one more millivolt costs less than both margins.
    prove step_mv > 0
    prove unlit_energy * squared <= 3 * parts * squared
    prove unlit_mv < 2 * step_mv
    prove margin * step_mv >= 2 * parts
  }
}
