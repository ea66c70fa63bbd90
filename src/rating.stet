// Rates a glass over every picture, as its battery sags.
part rating_lemmas

import ./contrast
import ./crystal { Curve, Darkness }
import ./driver { Above, Driver }
import ./glass { Glass, Optics }
import ./layout { Layout }
import ./wiring { Wiring }

// A supply over the bias's divisor, which is the driver's `step_mv`. Supplies with the same step
// drive the glass alike, so a rating counts in steps. Here only supplies and RMS voltages have
// names that end in `_mv`.
pub type Step = u16

// The percentage of its voltage that a supply may lose.
pub type Sag = Int where 0 <= it <= 50

// The lightest lit shade, the darkest ghost, and the lowest contrast in hundredths.
pub data Rating { lit: Darkness, ghost: Darkness, contrast: Int }

// The most rows give less than 2^24.
type Energy = Int where 0 <= it <= 1 << 30

// The energies of a shape with this above it, in its worst pictures.
data Extremes { above: Above, lit_energy: Energy, ghost_energy: Energy }

spec fn Extremes.is_for(self, driver: Driver) -> Bool {
  @lit_energy == driver.energy_bound(true, @above)
    and @ghost_energy == driver.energy_bound(false, @above)
}

fn extremes(driver: Driver, above: Above) -> Extremes {
  claim result.above == above and result.is_for(driver)

  Extremes {
    above,
    lit_energy: driver.worst_energy(true, above),
    ghost_energy: driver.worst_energy(false, above),
  }
}

// On any supply, `palest` has the weakest lit shade and `ghostliest` the strongest ghost, and one
// of them has the lowest contrast. So two shapes stand for them all.
pub type Rater {
  wires: Wiring,
  driver: Driver,
  curve: Curve,
  sag: Sag,
  palest: Extremes,
  ghostliest: Extremes,
}
  claim @driver.rows == @wires.rows and @palest.is_for(@driver) and @ghostliest.is_for(@driver)
  claim are_worst(@wires, @palest.above, @ghostliest.above)

// The wiring has a shape of each of the two kinds. Any other kind that it has is outdone by both.
spec fn are_worst(wires: Wiring, palest: Above, ghostliest: Above) -> Bool {
  opaque
  (any shape in 0..wires.shapes { wires.above(shape) == palest })
    and (any shape in 0..wires.shapes { wires.above(shape) == ghostliest })
    and if palest is :shape or ghostliest is :shape {
      palest == ghostliest
    } else {
      (palest == ghostliest or palest is :spare) and every shape in 0..wires.shapes {
        wires.above(shape) == palest or wires.above(shape) == ghostliest
      }
    }
}

pub fn Rater.new(wires: Wiring, optics: Optics, sag: Sag) -> Rater {
  require wires.shapes > 0
  claim identical(result.wires, wires) and result.curve == optics.curve and result.sag == sag
  claim identical(result.driver, Driver.new(wires.rows, optics.lag))

  scanner = Driver.new(wires.rows, optics.lag)
  (palest, ghostliest) = worst_placed(wires)
  Rater {
    wires,
    driver: scanner,
    curve: optics.curve,
    sag,
    palest: extremes(scanner, palest),
    ghostliest: extremes(scanner, ghostliest),
  }
}

// Returns what's above the palest shape, and above the ghostliest. A shape below another is both.
// Failing that, one below a spare is paler than one in the top row, but has less of a ghost.
fn worst_placed(wires: Wiring) -> (Above, Above) {
  require wires.shapes > 0
  claim are_worst(wires, result.0, result.1)

  var has_edge = false, has_spare = false
  for shape in 0..wires.shapes {
    invariant every done in 0..shape { wires.above(done) is not :shape }
    invariant has_edge == any done in 0..shape { wires.above(done) is :edge }
    invariant has_spare == any done in 0..shape { wires.above(done) is :spare }

    match wires.above(shape) {
      :edge => has_edge = true
      :spare => has_spare = true
      :shape => return (:shape, :shape)
    }
  }

  (if has_spare { :spare } else { :edge }, if has_edge { :edge } else { :spare })
}

// Some supply from this step's own down to the end of its sag rounds down to `covered_step`.
spec fn Rater.covers(self, step: Int, covered_step: Int) -> Bool {
  covered_step <= step and 100 * (covered_step + 1) > step * (100 - @sag)
}

fn Rater.sagged(self, step: Step) -> Step { Step(Int(step) * (100 - @sag) / 100) }

fn Rater.shade(self, energy: Energy, step: Step) -> Darkness {
  @curve.darkness(@driver.rms_mv(energy, step))
}

fn Rater.lit(self, step: Step) -> Darkness { @shade(@palest.lit_energy, step) }

fn Rater.ghost(self, step: Step) -> Darkness { @shade(@ghostliest.ghost_energy, step) }

fn Rater.contrast_of(self, shape: Extremes, step: Step) -> Int {
  contrast.ratio(@shade(shape.lit_energy, step), @shade(shape.ghost_energy, step))
}

// A contrast is between one shape's own shades, so it can beat that of `lit` and `ghost`.
fn Rater.contrast(self, step: Step) -> Int {
  first = @contrast_of(@palest, step)
  if @ghostliest == @palest { first } else { min(first, @contrast_of(@ghostliest, step)) }
}

pub fn Rater.rate(self, step: Step) -> Rating {
  claim result.lit == @lit(@sagged(step)) and result.ghost == @ghost(step)
  claim every covered_step: Step {
    if @covers(step, covered_step) { result.contrast <= @contrast(covered_step) }
  }

  claim any covered_step: Step {
    @covers(step, covered_step) and result.contrast == @contrast(covered_step)
  }

  // Shades only darken with the supply, but rounding can put the lowest contrast anywhere.
  sagged_step = @sagged(step)
  var lowest = @contrast(step)
  for covered_step in sagged_step..step {
    invariant every done: Step {
      if done == step or sagged_step <= done < covered_step { lowest <= @contrast(done) }
    }

    lowest = min(lowest, @contrast(covered_step))
  }

  Rating { lit: @lit(sagged_step), ghost: @ghost(step), contrast: lowest }
}

// Returns the step of the supply, up to 65,535 mV, that has the highest rated contrast of those
// whose ghost is within the limit. The lowest wins a tie, and 0 never has a ghost.
pub fn Rater.best_step(self, ghost_limit: Darkness) -> Step {
  claim result * @driver.bias <= 65_535 and @rate(result).ghost <= ghost_limit
  claim every other_step: Step {
    if other_step * @driver.bias <= 65_535 and @rate(other_step).ghost <= ghost_limit {
      @rate(other_step).contrast <= @rate(result).contrast
        and if other_step < result { @rate(other_step).contrast < @rate(result).contrast }
    }
  }

  var contrasts: List<Int> = [@contrast(0)]

  // A step beats the best so far just if its sag stays above the last step that doesn't. So only
  // those that beat it are rated in full, and there are at most 900, from 1.00:1 to 10.00:1.
  var best_step = Step(0), best_contrast = contrasts[0], last_poor_step = Step(0)
  for step in Step(1)..Step(65_535 / @driver.bias + 1) {
    invariant contrasts.size == step and best_step < step and last_poor_step < step
    invariant every done: Step {
      if done < step { contrasts[done] == @contrast(done) }
    }

    invariant @ghost(best_step) <= ghost_limit and best_contrast == @rate(best_step).contrast
    invariant contrasts[last_poor_step] <= best_contrast
    invariant every done: Step {
      if last_poor_step < done < step { contrasts[done] > best_contrast }
    }

    invariant every done: Step {
      if done < step {
        @rate(done).contrast <= best_contrast
          and if done < best_step { @rate(done).contrast < best_contrast }
      }
    }

    if @ghost(step) > ghost_limit {
      prove every higher_step: Step {
        if higher_step >= step { @ghost(higher_step) > ghost_limit }
      } by {
        lit_and_ghost_rise_with_the_step(self, step, higher_step)
      }

      break
    }

    contrasts.push(@contrast(step))
    if contrasts[step] <= best_contrast { last_poor_step = step }
    if @sagged(step) > last_poor_step {
      last_poor_step = last_lowest(contrasts, @sagged(step), step)
      best_contrast = contrasts[last_poor_step]
      best_step = step
    }
  }

  best_step
}

// Returns the last step from `low_step` to `high_step` that has the lowest contrast among them.
fn last_lowest(contrasts: [Int], low_step: Step, high_step: Step) -> Step {
  require low_step <= high_step, high_step < contrasts.size
  claim low_step <= result <= high_step
  claim every step in Int(low_step)..Int(high_step) + 1 {
    if step > result {
      contrasts[step] > contrasts[result]
    } else {
      contrasts[step] >= contrasts[result]
    }
  }

  var lowest_step = high_step
  for step in reverse low_step..high_step {
    if contrasts[step] < contrasts[lowest_step] { lowest_step = step }
  }

  lowest_step
}

// A wiring, its best supply, and the rating of the two.
pub data Choice { wires: Wiring, supply_mv: Int, rating: Rating }

fn best_choice(wires: Wiring, optics: Optics, sag: Sag, ghost_limit: Darkness) -> Choice {
  rater = Rater.new(wires, optics, sag)
  step = rater.best_step(ghost_limit)
  Choice { wires, supply_mv: rater.driver.supply_mv(step), rating: rater.rate(step) }
}

pub fn choices(
  layout: Frozen<Layout>,
  optics: Optics,
  sag: Sag,
  ghost_limit: Darkness,
) -> List<Choice> {
  wiring.choices(layout).map(wires => best_choice(wires, optics, sag, ghost_limit))
}

pub fn first_to_meet(choices: [Choice], wanted_contrast: Int) -> Choice? {
  choices.first_where(choice => choice.rating.contrast >= wanted_contrast)
}
