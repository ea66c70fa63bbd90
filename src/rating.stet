// Rates a glass over every picture, as its battery sags. Supplies are named by their step, which is
// the supply over the bias's divisor, since those with the same step drive the glass alike.
import ./contrast
import ./crystal { Curve, Darkness }
import ./driver { Driver }

// The percentage of its voltage that a supply may lose.
pub type Sag = Int where 0 <= it <= 50

// The lightest lit shade, the darkest ghost, and the lowest contrast in hundredths.
pub data Rating { lit: Darkness, ghost: Darkness, contrast: Int }

// The second row has both the weakest lit shape and the strongest ghost, on any supply. So two
// energies stand for every shape and picture.
pub type Rater { driver: Driver, curve: Curve, sag: Sag, lit_energy: Int, ghost_energy: Int }

pub fn Rater.new(driver: Driver, curve: Curve, sag: Sag) -> Rater {
  Rater {
    driver,
    curve,
    sag,
    lit_energy: driver.worst_energy(true),
    ghost_energy: driver.worst_energy(false),
  }
}

fn Rater.sagged(self, step_mv: u16) -> u16 { u16(Int(step_mv) * (100 - @sag) / 100) }

fn Rater.lit(self, step_mv: u16) -> Darkness {
  @curve.darkness(@driver.rms_mv(@lit_energy, step_mv))
}

fn Rater.ghost(self, step_mv: u16) -> Darkness {
  @curve.darkness(@driver.rms_mv(@ghost_energy, step_mv))
}

fn Rater.contrast(self, step_mv: u16) -> Int { contrast.ratio(@lit(step_mv), @ghost(step_mv)) }

pub fn Rater.rate(self, step_mv: u16) -> Rating {
  // Shades only darken with the supply, but rounding can put the lowest contrast anywhere.
  sagged_mv = @sagged(step_mv)
  var lowest = @contrast(step_mv)
  for covered_mv in sagged_mv..step_mv { lowest = min(lowest, @contrast(covered_mv)) }
  Rating { lit: @lit(sagged_mv), ghost: @ghost(step_mv), contrast: lowest }
}
