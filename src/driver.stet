// The scanning driver. In each tick it sweeps the rows twice, the second time with every voltage
// reversed. A sweep gives each row one slot, in which the columns carry that row's picture.
//
// Voltages here are whole steps, and a crystal sees its row's less its column's:
//
//                                 lit column: -1   unlit column: +1
//   selected row: bias - 1             bias            bias - 2
//   any other row: 0                     1                -1
//
// So an unlit shape is never at rest, which is one cause of ghosts. The other is that a column wire
// is slow, and keeps its last level for the first part of each slot. Between sweeps, it's at 0.
part driver_lemmas

pub type Rows = Int where 1 <= it <= 32_767
pub type Bias = Int where 2 <= it <= 182

// A slot is divided into this many parts, and a column wire lags by less than half of them.
const slot_parts = 100
pub type Lag = Int where 0 <= it <= 49

pub type Driver { pub readonly rows: Rows, pub readonly bias: Bias, pub readonly lag: Lag }
  claim (@bias - 1) * (@bias - 2) < @rows <= (@bias - 1) * @bias

// Lit and unlit shapes differ most with a bias of 1 + the square root of the rows, to the nearest.
pub fn Driver.new(rows: Rows, lag: Lag) -> Driver {
  root = rows.isqrt()
  Driver { rows, bias: if rows > root * (root + 1) { root + 2 } else { root + 1 }, lag }
}

// The supply is the voltage across a lit shape in its own slot.
pub fn Driver.supply_mv(self, step_mv: u16) -> Int { Int(step_mv) * @bias }

table Sweep | sign: Int {
  positive  | 1
  negative  | -1
}

fn Driver.selected_row_level(self, sweep: Sweep) -> Int { sweep.sign * (@bias - 1) }

fn column_level(is_lit: Bool, sweep: Sweep) -> Int {
  if is_lit { -sweep.sign } else { sweep.sign }
}

// Where a column wire is headed in a slot, for the picture `lit`. Outside a sweep, it's at 0.
spec fn column_wire(sweep: Sweep, lit: [Bool], slot: Int) -> Int {
  if lit.get(slot) is some(is_lit) { column_level(is_lit, sweep) } else { 0 }
}

// The waveform across the crystal in `row`: its voltage while the column lags in a slot, and after.
spec fn Driver.voltages(self, sweep: Sweep, lit: [Bool], row: Int, slot: Int) -> (Int, Int) {
  row_wire = if slot == row { @selected_row_level(sweep) } else { 0 }
  (row_wire - column_wire(sweep, lit, slot - 1), row_wire - column_wire(sweep, lit, slot))
}

// That voltage, summed over the time of the first `slots`.
spec fn Driver.net_voltage(self, sweep: Sweep, lit: [Bool], row: Int, slots: Int) -> Int {
  if slots <= 0 { return 0 }
  (early, late) = @voltages(sweep, lit, row, slots - 1)
  @net_voltage(sweep, lit, row, slots - 1) + @lag * early + (slot_parts - @lag) * late
}

// Its square, summed over the same time.
spec fn Driver.squared_voltage(self, sweep: Sweep, lit: [Bool], row: Int, slots: Int) -> Int {
  if slots <= 0 { return 0 }
  (early, late) = @voltages(sweep, lit, row, slots - 1)
  @squared_voltage(sweep, lit, row, slots - 1)
    + @lag * early * early
    + (slot_parts - @lag) * late * late
}

// What the crystal in `row` gets from a whole tick.
pub spec fn Driver.energy(self, lit: [Bool], row: Int) -> Int {
  opaque
  @squared_voltage(:positive, lit, row, @rows) + @squared_voltage(:negative, lit, row, @rows)
}

// Adds up the square of a crystal's voltage over a slot, as its column goes from `before` to
// `after`.
fn Driver.slot_energy(self, row_level: Int, before: Int, after: Int) -> Int {
  (early, late) = (row_level - before, row_level - after)
  @lag * early * early + (slot_parts - @lag) * late * late
}

// Scans one column for a tick, and sets each row's energy: its squared voltage, summed over time.
pub fn Driver.scan(self, lit: [Bool], edit energies: [Int]) {
  require lit.size == @rows, energies.size == @rows
  claim every row in 0..@rows { energies[row] >= 0 and energies[row] == @energy(lit, row) }

  // It makes one sweep each way, of the same picture, so that `sweeps_cancel` applies.
  claim Driver.sweep.calls.size == 2
  claim before Driver.sweep(_, sweep, picture, _) {
    picture == lit and sweep == if Driver.sweep.calls.size == 0 { :positive } else { :negative }
  }

  // One level divides every lit shape from every unlit one, whatever the rest of the picture is.
  claim every row in 0..@rows {
    if lit[row] { energies[row] > @dividing_energy() } else { energies[row] < @dividing_energy() }
  }

  energies.fill(0)
  unselected = @sweep(:positive, lit, edit energies) + @sweep(:negative, lit, edit energies)
  for edit energy in energies { energy += unselected }
}

spec fn Driver.dividing_energy(self) -> Int {
  2 * (slot_parts * @rows - @lag + @selection_energy())
}

// What selecting a row would add to its slot, if the column stayed at 0.
spec fn Driver.selection_energy(self) -> Int { slot_parts * (@bias - 1) * (@bias - 1) }

// Every row but the selected one is at 0, so they all get the same from a slot. This returns the
// total of that, and adds to each row only the difference that its own slot makes.
fn Driver.sweep(self, sweep: Sweep, lit: [Bool], edit energies: [Int]) -> Int {
  require lit.size == @rows, energies.size == @rows
  claim result == slot_parts * @rows - @lag
  claim every row in 0..@rows { @is_own_slot(lit[row], energies[row] - old energies[row]) }
  claim every row in 0..@rows {
    result + energies[row] - old energies[row] == @squared_voltage(sweep, lit, row, @rows)
  } by {
    only_own_slot_differs(self, sweep, lit, row, @rows)
  }

  // A square hides a sign, so this says that the levels are the waveform's, the right way up. Each
  // slot is worked out twice: for the other rows, and then for its own.
  claim before Driver.slot_energy(_, row_level, before, after) {
    slot = Driver.slot_energy.calls.size / 2
    row = if Driver.slot_energy.calls.size % 2 == 0 { slot + 1 } else { slot }
    (row_level - before, row_level - after) == @voltages(sweep, lit, row, slot)
  }

  var unselected_total = 0, before = 0
  for row, is_lit in lit {
    invariant before == column_wire(sweep, lit, row - 1)
    invariant Driver.slot_energy.calls.size == 2 * row
    invariant every done in 0..row {
      energies[done] - old energies[done] == @own_slot_energy(sweep, lit, done)
    }

    invariant unselected_total == if row == 0 { 0 } else { slot_parts * row - @lag }

    after = column_level(is_lit, sweep)
    unselected = @slot_energy(0, before, after)
    unselected_total += unselected
    energies[row] += @slot_energy(@selected_row_level(sweep), before, after) - unselected
    before = after
  }

  unselected_total
}

spec fn Driver.is_own_slot(self, is_lit: Bool, added: Int) -> Bool {
  if is_lit { added > @selection_energy() } else { added < @selection_energy() }
}

// What's just above a shape in its column, and so leaks into it. A spare is never lit.
pub type Above = edge | spare | shape

// Returns the least energy that any picture gives a lit shape with this above it, or the most that
// it gives an unlit one. The worst is to be below a shape that's the opposite.
pub fn Driver.worst_energy(self, is_lit: Bool, above: Above) -> Int {
  require above is :edge or @rows > 1
  claim result == @energy_bound(is_lit, above) and result >= 0

  row = if above is :edge { 0 } else { 1 }
  var picture = List.filled(@rows, false), energies = List.filled(@rows, 0)
  picture[0] = above is :shape and not is_lit
  picture[row] = is_lit
  @scan(picture, edit energies)
  proof energy_is_bounded(self, picture, row, above)
  energies[row]
}

// Returns the steady voltage that has the same energy, its root mean square, for a step of
// `step_mv`.
pub fn Driver.rms_mv(self, energy: Int, step_mv: u16) -> Int {
  claim if energy >= 0 { @is_rms(result, energy, step_mv) }

  (energy * Int(step_mv) * Int(step_mv) / (2 * @rows * slot_parts)).isqrt()
}

// A steady `mv` for a tick would give at most that energy, and one millivolt more would exceed it.
pub spec fn Driver.is_rms(self, mv: Int, energy: Int, step_mv: Int) -> Bool {
  opaque
  parts = 2 * @rows * slot_parts
  mv >= 0 and parts * mv * mv <= energy * step_mv * step_mv < parts * (mv + 1) * (mv + 1)
}

// Voltages are rounded down to whole millivolts, which could hide the lead of a lit shape if the
// step is tiny, or the lag nearly half a slot. This much is always enough to show it.
pub spec fn Driver.has_headroom(self, step_mv: Int) -> Bool { step_mv * (50 - @lag) >= 50 * @bias }

// Returns the step that puts a lit shape as far above `middle_mv` as an unlit one is below it.
pub fn Driver.step_around(self, middle_mv: u16) -> u16 {
  trial_step = u16.max_value()
  lit = @rms_mv(@ideal_energy(@bias), trial_step)
  unlit = @rms_mv(@ideal_energy(@bias - 2), trial_step)
  u16((2 * Int(middle_mv) * Int(trial_step) + (lit + unlit) / 2) / (lit + unlit))
}

// The energy with no lag, of a crystal that has this level in its own slot.
fn Driver.ideal_energy(self, level: Int) -> Int { 2 * slot_parts * (level * level + @rows - 1) }
