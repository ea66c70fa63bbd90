type Column = List<Bool> where 1 <= it.size <= 24

fn scanned(lit: [Bool], lag: Lag) -> List<Int> {
  var energies = List.filled(lit.size, -1)
  Driver.new(lit.size, lag).scan(lit, edit energies)
  energies
}

// The plain version: the voltage across one crystal in each part of each slot of a tick.
fn waveform(lit: [Bool], row: Int, bias: Int, lag: Int) -> List<Int> {
  var volts = List<Int>()
  for sign in [1, -1] {
    var column_wire = 0
    for slot in 0..lit.size {
      row_wire = if slot == row { sign * (bias - 1) } else { 0 }
      for part in 0..100 {
        if part == lag {
          column_wire = if lit[slot] { -sign } else { sign }
        }

        volts.push(row_wire - column_wire)
      }
    }
  }

  volts
}

test "a scan adds up a waveform that has no net voltage" (lit: Column, lag: Lag) {
  for row, energy in scanned(lit, lag) {
    volts = waveform(lit, row, Driver.new(lit.size, lag).bias, lag)
    expect energy == volts.sum(volt => volt * volt)
    expect volts.sum() == 0
  }
}

test "the driver's second sweep reverses its first" (driver: Driver, is_lit: Bool) {
  expect Sweep.all.sum(sweep => driver.selected_row_level(sweep)) == 0
  expect Sweep.all.sum(sweep => column_level(is_lit, sweep)) == 0
}

test "any lit shape gets more than any unlit one" (first: Column, second: Column, lag: Lag) {
  rows = min(first.size, second.size)
  (bright, dim) = (scanned(first[..rows], lag), scanned(second[..rows], lag))
  for lit_row in 0..rows {
    for unlit_row in 0..rows {
      if first[lit_row] and not second[unlit_row] { expect bright[lit_row] > dim[unlit_row] }
    }
  }
}

test "four rows give the textbook voltages of 1/3 bias" {
  driver = Driver.new(4, 0)
  expect driver.bias == 3
  expect scanned([true, false, false, true], 0).map(energy => driver.rms_mv(energy, 1000))
    == [1732, 1000, 1000, 1732]
  expect driver.step_around(1366) == 1000
}

test "a slow column leaks into the row below a lit one" {
  expect scanned([true, false, false, false], 0) == [2400, 800, 800, 800]
  expect scanned([true, false, false, false], 10) == [2300, 940, 780, 780]
}

test "no other bias separates lit from unlit better" {
  for rows in [1, 2, 3, 4, 6, 7, 12, 13, 100, 32_767] {
    best = Driver.new(rows, 0).bias
    for other in 2..200 {
      (best_lit, best_unlit) = (best * best + rows - 1, (best - 2) * (best - 2) + rows - 1)
      (lit, unlit) = (other * other + rows - 1, (other - 2) * (other - 2) + rows - 1)
      expect best_lit * unlit >= lit * best_unlit
    }
  }
}

test "the step is in range for any rows and crystal" (rows: Rows, middle_mv: u16) {
  expect Driver.new(rows, 0).step_around(middle_mv) <= middle_mv
}

// The driver finds it from two voltages that are right to 1 part in 65,536.
test "the trimmed step is the nearest whole millivolt to the exact one, on any number of rows" {
  middle_mv = each(1, 1500, 30_000)
  for rows in 1..=32_767 {
    driver = Driver.new(rows, 0)
    in_steps = [driver.bias, driver.bias - 2].map(
      level => (F64(level * level + rows - 1) / F64(rows)).sqrt()
    )
    exact_step = 2.0 * F64(middle_mv) / (in_steps[0] + in_steps[1])
    expect (F64(driver.step_around(u16(middle_mv))) - exact_step).abs()
      <= 0.5 + exact_step / 65_536.0
  }
}

test "the worst energies are the extremes of every picture" {
  (rows, lag, is_lit) = (each(1..8), each(0, 1, 10, 49), each(true, false))
  var seen = Map<Above, List<Int>>()
  for picture in 0..1 << rows {
    lit = List.filled_by(rows, row => ((picture >> row) & 1) == 1)
    for row, energy in scanned(lit, lag) {
      if lit[row] != is_lit { continue }
      seen.get_or_insert(if row == 0 { :edge } else { :shape }, []).push(energy)
      if row > 0 and not lit[row - 1] { seen.get_or_insert(:spare, []).push(energy) }
    }
  }

  expect seen.size == if rows == 1 { 1 } else { 3 }
  for above, energies in seen {
    worst = if is_lit { energies.min() } else { energies.max() }
    expect worst == Driver.new(rows, lag).worst_energy(is_lit, above)
  }
}
