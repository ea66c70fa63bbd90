// Rates a glass over every picture, as its battery sags. Supplies are named by their step, which is
// the supply over the bias's divisor, since those with the same step drive the glass alike.
part rating_lemmas

import ./contrast
import ./crystal { Curve, Darkness }
import ./driver { Above, Driver }
import ./glass { Glass, Optics }
import ./layout { Layout }
import ./wiring { Wiring }

// The percentage of its voltage that a supply may lose.
pub type Sag = Int where 0 <= it <= 50

// The lightest lit shade, the darkest ghost, and the lowest contrast in hundredths.
pub data Rating { lit: Darkness, ghost: Darkness, contrast: Int }

// The most rows give less than 2^24.
type Energy = Int where 0 <= it <= 1 << 30

// The energies of a shape with this above it, in its worst pictures.
data Extremes { above: Above, lit_energy: Energy, ghost_energy: Energy }

spec fn Extremes.is_for(self, driver: Driver) -> Bool {
  @lit_energy == driver.energy_bound(true, @above)
    and @ghost_energy == driver.energy_bound(false, @above)
}

fn extremes(driver: Driver, above: Above) -> Extremes {
  claim result.above == above and result.is_for(driver)

  Extremes {
    above,
    lit_energy: driver.worst_energy(true, above),
    ghost_energy: driver.worst_energy(false, above),
  }
}

// On any supply, `faintest` has the weakest lit shade and `ghostliest` the strongest ghost, and one
// of them has the lowest contrast. So two shapes stand for them all.
pub type Rater {
  wires: Wiring,
  driver: Driver,
  curve: Curve,
  sag: Sag,
  faintest: Extremes,
  ghostliest: Extremes,
}
  claim @driver.rows == @wires.rows and @faintest.is_for(@driver) and @ghostliest.is_for(@driver)
  claim are_worst(@wires, @faintest.above, @ghostliest.above)

// The wiring has a shape of each of the two kinds. Any other kind that it has is outdone by both.
spec fn are_worst(wires: Wiring, faintest: Above, ghostliest: Above) -> Bool {
  opaque
  (any shape in 0..wires.shapes { wires.above(shape) == faintest })
    and (any shape in 0..wires.shapes { wires.above(shape) == ghostliest })
    and if faintest is :shape or ghostliest is :shape {
      faintest == ghostliest
    } else {
      (faintest == ghostliest or faintest is :spare) and every shape in 0..wires.shapes {
        wires.above(shape) == faintest or wires.above(shape) == ghostliest
      }
    }
}

pub fn Rater.new(wires: Wiring, optics: Optics, sag: Sag) -> Rater {
  require wires.shapes > 0
  claim identical(result.wires, wires) and result.curve == optics.curve and result.sag == sag
  claim identical(result.driver, Driver.new(wires.rows, optics.lag))

  scanner = Driver.new(wires.rows, optics.lag)
  (faintest, ghostliest) = worst_placed(wires)
  Rater {
    wires,
    driver: scanner,
    curve: optics.curve,
    sag,
    faintest: extremes(scanner, faintest),
    ghostliest: extremes(scanner, ghostliest),
  }
}

// Returns what's above the faintest shape, and above the ghostliest. A shape below another is both.
// Failing that, one below a spare is fainter than one in the top row, but has less of a ghost.
fn worst_placed(wires: Wiring) -> (Above, Above) {
  require wires.shapes > 0
  claim are_worst(wires, result.0, result.1)

  var has_edge = false, has_spare = false
  for shape in 0..wires.shapes {
    invariant every done in 0..shape { wires.above(done) is not :shape }
    invariant has_edge == any done in 0..shape { wires.above(done) is :edge }
    invariant has_spare == any done in 0..shape { wires.above(done) is :spare }

    match wires.above(shape) {
      :edge => has_edge = true
      :spare => has_spare = true
      :shape => return (:shape, :shape)
    }
  }

  (if has_spare { :spare } else { :edge }, if has_edge { :edge } else { :spare })
}

// Some supply from this step's own down to the end of its sag rounds down to `covered_mv`.
spec fn Rater.covers(self, step_mv: Int, covered_mv: Int) -> Bool {
  covered_mv <= step_mv and 100 * (covered_mv + 1) > step_mv * (100 - @sag)
}

fn Rater.sagged(self, step_mv: u16) -> u16 { u16(Int(step_mv) * (100 - @sag) / 100) }

fn Rater.shade(self, energy: Energy, step_mv: u16) -> Darkness {
  @curve.darkness(@driver.rms_mv(energy, step_mv))
}

fn Rater.lit(self, step_mv: u16) -> Darkness { @shade(@faintest.lit_energy, step_mv) }

fn Rater.ghost(self, step_mv: u16) -> Darkness { @shade(@ghostliest.ghost_energy, step_mv) }

fn Rater.contrast_of(self, shape: Extremes, step_mv: u16) -> Int {
  contrast.ratio(@shade(shape.lit_energy, step_mv), @shade(shape.ghost_energy, step_mv))
}

// A contrast is between one shape's own shades, so it can beat that of `lit` and `ghost`.
fn Rater.contrast(self, step_mv: u16) -> Int {
  first = @contrast_of(@faintest, step_mv)
  if @ghostliest == @faintest { first } else { min(first, @contrast_of(@ghostliest, step_mv)) }
}

pub fn Rater.rate(self, step_mv: u16) -> Rating {
  claim result.lit == @lit(@sagged(step_mv)) and result.ghost == @ghost(step_mv)
  claim every covered_mv: u16 {
    if @covers(step_mv, covered_mv) { result.contrast <= @contrast(covered_mv) }
  }

  claim any covered_mv: u16 {
    @covers(step_mv, covered_mv) and result.contrast == @contrast(covered_mv)
  }

  // Shades only darken with the supply, but rounding can put the lowest contrast anywhere.
  sagged_mv = @sagged(step_mv)
  var lowest = @contrast(step_mv)
  for covered_mv in sagged_mv..step_mv {
    invariant every done: u16 {
      if done == step_mv or sagged_mv <= done < covered_mv { lowest <= @contrast(done) }
    }

    lowest = min(lowest, @contrast(covered_mv))
  }

  Rating { lit: @lit(sagged_mv), ghost: @ghost(step_mv), contrast: lowest }
}

// Returns the step of the supply, up to 65,535 mV, that has the highest rated contrast of those
// whose ghost is within the limit. The lowest wins a tie, and 0 never has a ghost.
pub fn Rater.best_step(self, ghost_limit: Darkness) -> u16 {
  claim result * @driver.bias <= 65_535 and @rate(result).ghost <= ghost_limit
  claim every other_mv: u16 {
    if other_mv * @driver.bias <= 65_535 and @rate(other_mv).ghost <= ghost_limit {
      @rate(other_mv).contrast <= @rate(result).contrast
        and if other_mv < result { @rate(other_mv).contrast < @rate(result).contrast }
    }
  }

  var contrasts: List<Int> = [@contrast(0)]

  // A step beats the best so far just if its sag stays above the last step that doesn't. So only
  // those that beat it are rated in full, and there are at most 900, from 1.00:1 to 10.00:1.
  var best_mv = u16(0), best_contrast = contrasts[0], last_poor_mv = u16(0)
  for step_mv in u16(1)..u16(65_535 / @driver.bias + 1) {
    invariant contrasts.size == step_mv and best_mv < step_mv and last_poor_mv < step_mv
    invariant every done: u16 {
      if done < step_mv { contrasts[done] == @contrast(done) }
    }

    invariant @ghost(best_mv) <= ghost_limit and best_contrast == @rate(best_mv).contrast
    invariant contrasts[last_poor_mv] <= best_contrast
    invariant every done: u16 {
      if last_poor_mv < done < step_mv { contrasts[done] > best_contrast }
    }

    invariant every done: u16 {
      if done < step_mv {
        @rate(done).contrast <= best_contrast
          and if done < best_mv { @rate(done).contrast < best_contrast }
      }
    }

    if @ghost(step_mv) > ghost_limit {
      prove every higher_mv: u16 {
        if higher_mv >= step_mv { @ghost(higher_mv) > ghost_limit }
      } by {
        shades_darken(self, step_mv, higher_mv)
      }

      break
    }

    contrasts.push(@contrast(step_mv))
    if contrasts[step_mv] <= best_contrast { last_poor_mv = step_mv }
    if @sagged(step_mv) > last_poor_mv {
      last_poor_mv = last_lowest(contrasts, @sagged(step_mv), step_mv)
      best_contrast = contrasts[last_poor_mv]
      best_mv = step_mv
    }
  }

  best_mv
}

// Returns the last step from `low_mv` to `high_mv` that has the lowest contrast among them.
fn last_lowest(contrasts: [Int], low_mv: u16, high_mv: u16) -> u16 {
  require low_mv <= high_mv, high_mv < contrasts.size
  claim low_mv <= result <= high_mv
  claim every step_mv in Int(low_mv)..Int(high_mv) + 1 {
    if step_mv > result {
      contrasts[step_mv] > contrasts[result]
    } else {
      contrasts[step_mv] >= contrasts[result]
    }
  }

  var lowest_mv = high_mv
  for step_mv in reverse low_mv..high_mv {
    if contrasts[step_mv] < contrasts[lowest_mv] { lowest_mv = step_mv }
  }

  lowest_mv
}

// A wiring, its best supply, and the rating of the two.
pub data Choice { wires: Wiring, supply_mv: Int, rating: Rating }

fn best_choice(wires: Wiring, optics: Optics, sag: Sag, ghost_limit: Darkness) -> Choice {
  rater = Rater.new(wires, optics, sag)
  step_mv = rater.best_step(ghost_limit)
  Choice { wires, supply_mv: rater.driver.supply_mv(step_mv), rating: rater.rate(step_mv) }
}

pub fn choices(
  layout: Frozen<Layout>,
  optics: Optics,
  sag: Sag,
  ghost_limit: Darkness,
) -> List<Choice> {
  wiring.choices(layout).map(wires => best_choice(wires, optics, sag, ghost_limit))
}

pub fn first_to_meet(choices: [Choice], wanted_contrast: Int) -> Choice? {
  choices.first_where(choice => choice.rating.contrast >= wanted_contrast)
}
