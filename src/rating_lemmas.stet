// What a rating says about a real glass, whatever picture it shows.
part of rating

proof fn shades_darken(rater: Rater, low_mv: u16, high_mv: u16) {
  claim if low_mv <= high_mv {
    rater.lit(low_mv) <= rater.lit(high_mv) and rater.ghost(low_mv) <= rater.ghost(high_mv)
  }

  if low_mv <= high_mv {
    shade_darkens(rater, rater.faintest.lit_energy, low_mv, high_mv)
    shade_darkens(rater, rater.ghostliest.ghost_energy, low_mv, high_mv)
  }
}

proof fn shade_darkens(rater: Rater, energy: Int, low_mv: u16, high_mv: u16) {
  require 0 <= energy <= 1 << 30, low_mv <= high_mv
  claim rater.curve.darkness(rater.driver.rms_mv(energy, low_mv))
    <= rater.curve.darkness(rater.driver.rms_mv(energy, high_mv))

  (low, high) = (rater.driver.rms_mv(energy, low_mv), rater.driver.rms_mv(energy, high_mv))
  crystal.more_voltage_is_never_lighter(rater.curve, low, high)
}

spec fn Rater.is_for(self, screen: Glass) -> Bool {
  identical(@wires, screen.wires) and identical(@driver, screen.driver) and @curve == screen.curve
}

// On a steady supply, no shape settles at a worse shade than the rater's, and one that's at its
// worst settles at just that.
proof fn shade_is_bounded(rater: Rater, screen: Glass, shape: Size) {
  require rater.is_for(screen), shape < screen.wires.shapes
  claim if screen.lit[shape] {
    screen.targets[shape] >= rater.lit(screen.step_mv)
  } else {
    screen.targets[shape] <= rater.ghost(screen.step_mv)
  }

  claim if screen.is_at_its_worst(shape) {
    screen.targets[shape]
      == if screen.lit[shape] { rater.lit(screen.step_mv) } else { rater.ghost(screen.step_mv) }
  }

  energy = rater.driver.energy_bound(screen.lit[shape], screen.wires.above(shape))
  (mv, bound_mv) = (screen.rms_mv[shape], rater.driver.rms_mv(energy, screen.step_mv))
  glass.voltage_is_bounded(screen, shape, bound_mv)
  crystal.more_voltage_is_never_lighter(rater.curve, min(mv, bound_mv), max(mv, bound_mv))
}

// `on` and `off` are the glass with any two pictures, on the same one of the covered supplies.
pub proof fn a_rating_is_a_guarantee(
  rater: Rater,
  step_mv: u16,
  on: Glass,
  off: Glass,
  shape: Size,
) {
  require rater.is_for(on), rater.is_for(off)
  require on.step_mv == off.step_mv, rater.covers(step_mv, on.step_mv)
  claim if on.lit.get(shape) == true { on.targets[shape] >= rater.rate(step_mv).lit }
  claim if off.lit.get(shape) == false { off.targets[shape] <= rater.rate(step_mv).ghost }
  claim if on.lit.get(shape) == true and off.lit.get(shape) == false {
    contrast.ratio(on.targets[shape], off.targets[shape]) >= rater.rate(step_mv).contrast
  }

  if shape < on.wires.shapes { shade_is_bounded(rater, on, shape) }
  if shape < off.wires.shapes { shade_is_bounded(rater, off, shape) }
  shades_darken(rater, rater.sagged(step_mv), on.step_mv)
  shades_darken(rater, off.step_mv, step_mv)
  if on.lit.get(shape) == true and off.lit.get(shape) == false {
    contrast.worse_shades_never_raise_the_ratio(
      on.targets[shape],
      off.targets[shape],
      rater.lit(on.step_mv),
      rater.ghost(on.step_mv),
    )
  }
}

// A shape that's at its worst has the rated lit shade at the end of the sag, and the rated ghost at
// the start. It has the rater's contrast on each supply, and `rate` claims to return one of those.
pub proof fn a_rating_is_reached(rater: Rater, step_mv: u16, on: Glass, off: Glass, shape: Size) {
  require rater.is_for(on), on.lit.get(shape) == true, on.is_at_its_worst(shape)
  require rater.is_for(off), off.lit.get(shape) == false, off.is_at_its_worst(shape)
  claim rater.covers(step_mv, rater.sagged(step_mv)) and rater.covers(step_mv, step_mv)
  claim if on.step_mv == rater.sagged(step_mv) { on.targets[shape] == rater.rate(step_mv).lit }
  claim if off.step_mv == step_mv { off.targets[shape] == rater.rate(step_mv).ghost }
  claim if on.step_mv == off.step_mv {
    contrast.ratio(on.targets[shape], off.targets[shape]) == rater.contrast(on.step_mv)
  }

  shade_is_bounded(rater, on, shape)
  shade_is_bounded(rater, off, shape)
}
