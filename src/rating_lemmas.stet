// What a rating says about a real glass, whatever picture it shows.
part of rating

proof fn shades_darken(rater: Rater, low_mv: u16, high_mv: u16) {
  claim if low_mv <= high_mv {
    rater.lit(low_mv) <= rater.lit(high_mv) and rater.ghost(low_mv) <= rater.ghost(high_mv)
  }

  if low_mv <= high_mv {
    shade_darkens(rater, rater.faintest.lit_energy, low_mv, high_mv)
    shade_darkens(rater, rater.ghostliest.ghost_energy, low_mv, high_mv)
  }
}

proof fn shade_darkens(rater: Rater, energy: Int, low_mv: u16, high_mv: u16) {
  require 0 <= energy <= 1 << 30, low_mv <= high_mv
  claim rater.curve.darkness(rater.driver.rms_mv(energy, low_mv))
    <= rater.curve.darkness(rater.driver.rms_mv(energy, high_mv))

  (low, high) = (rater.driver.rms_mv(energy, low_mv), rater.driver.rms_mv(energy, high_mv))
  crystal.more_voltage_is_never_lighter(rater.curve, low, high)
}

spec fn Rater.is_for(self, screen: Glass) -> Bool {
  identical(@wires, screen.wires) and identical(@driver, screen.driver) and @curve == screen.curve
}

// The shade that a shape settles at in its worst picture, given what's above it.
spec fn Rater.worst_shade(self, above: Above, is_lit: Bool, step_mv: u16) -> Darkness {
  @shade(@driver.energy_bound(is_lit, above), step_mv)
}

// On a steady supply, no shape settles at a worse shade than that, and one that's at its worst
// settles at just that.
proof fn shade_is_bounded(rater: Rater, screen: Glass, shape: Size) {
  require rater.is_for(screen), shape < screen.wires.shapes

  spec worst = rater.worst_shade(rater.wires.above(shape), screen.lit[shape], screen.step_mv)
  claim if screen.lit[shape] {
    screen.targets[shape] >= worst
  } else {
    screen.targets[shape] <= worst
  }

  claim if screen.is_at_its_worst(shape) { screen.targets[shape] == worst }

  energy = rater.driver.energy_bound(screen.lit[shape], screen.wires.above(shape))
  (mv, bound_mv) = (screen.rms_mv[shape], rater.driver.rms_mv(energy, screen.step_mv))
  glass.voltage_is_bounded(screen, shape, bound_mv)
  crystal.more_voltage_is_never_lighter(rater.curve, min(mv, bound_mv), max(mv, bound_mv))
}

// Every shape's worst shades and contrast are no worse than those that the rater works from.
proof fn two_shapes_stand_for_all(rater: Rater, shape: Size, step_mv: u16) {
  require shape < rater.wires.shapes

  spec lit = rater.worst_shade(rater.wires.above(shape), true, step_mv)
  spec ghost = rater.worst_shade(rater.wires.above(shape), false, step_mv)
  claim lit >= rater.lit(step_mv) and ghost <= rater.ghost(step_mv)
  claim contrast.ratio(lit, ghost) >= rater.contrast(step_mv)

  above = rater.wires.above(shape)
  lit_energy = rater.driver.energy_bound(true, above)
  ghost_energy = rater.driver.energy_bound(false, above)
  more_energy_darkens(rater, rater.faintest.lit_energy, lit_energy, step_mv)
  more_energy_darkens(rater, ghost_energy, rater.ghostliest.ghost_energy, step_mv)
  contrast.worse_shades_never_raise_the_ratio(lit, ghost, rater.lit(step_mv), rater.ghost(step_mv))
}

proof fn more_energy_darkens(rater: Rater, low: Int, high: Int, step_mv: u16) {
  require 0 <= low <= high <= 1 << 30
  claim rater.shade(low, step_mv) <= rater.shade(high, step_mv)

  (low_mv, high_mv) = (rater.driver.rms_mv(low, step_mv), rater.driver.rms_mv(high, step_mv))
  crystal.more_voltage_is_never_lighter(rater.curve, low_mv, high_mv)
}

// `on` and `off` are the glass with any two pictures, on the same one of the covered supplies.
pub proof fn a_rating_is_a_guarantee(
  rater: Rater,
  step_mv: u16,
  on: Glass,
  off: Glass,
  shape: Size,
) {
  require rater.is_for(on), rater.is_for(off)
  require on.step_mv == off.step_mv, rater.covers(step_mv, on.step_mv)
  claim if on.lit.get(shape) == true { on.targets[shape] >= rater.rate(step_mv).lit }
  claim if off.lit.get(shape) == false { off.targets[shape] <= rater.rate(step_mv).ghost }
  claim if on.lit.get(shape) == true and off.lit.get(shape) == false {
    contrast.ratio(on.targets[shape], off.targets[shape]) >= rater.rate(step_mv).contrast
  }

  if shape < rater.wires.shapes {
    shade_is_bounded(rater, on, shape)
    shade_is_bounded(rater, off, shape)
    two_shapes_stand_for_all(rater, shape, on.step_mv)
  }

  shades_darken(rater, rater.sagged(step_mv), on.step_mv)
  shades_darken(rater, off.step_mv, step_mv)
  if on.lit.get(shape) == true and off.lit.get(shape) == false {
    contrast.worse_shades_never_raise_the_ratio(
      on.targets[shape],
      off.targets[shape],
      rater.worst_shade(rater.wires.above(shape), true, on.step_mv),
      rater.worst_shade(rater.wires.above(shape), false, on.step_mv),
    )
  }
}

// At its worst, the faintest shape has the rated lit shade at the end of the sag, and the
// ghostliest the rated ghost at the start. The murkiest has the rater's contrast on each supply,
// and `rate` claims to return one of those.
pub proof fn a_rating_is_reached(rater: Rater, step_mv: u16, on: Glass, off: Glass, shape: Size) {
  require rater.is_for(on), on.lit.get(shape) == true, on.is_at_its_worst(shape)
  require rater.is_for(off), off.lit.get(shape) == false, off.is_at_its_worst(shape)

  spec above = rater.wires.above(shape)
  claim rater.covers(step_mv, rater.sagged(step_mv)) and rater.covers(step_mv, step_mv)
  claim if above == rater.faintest.above and on.step_mv == rater.sagged(step_mv) {
    on.targets[shape] == rater.rate(step_mv).lit
  }

  claim if above == rater.ghostliest.above and off.step_mv == step_mv {
    off.targets[shape] == rater.rate(step_mv).ghost
  }

  claim if above == rater.murkiest(on.step_mv) and on.step_mv == off.step_mv {
    contrast.ratio(on.targets[shape], off.targets[shape]) == rater.contrast(on.step_mv)
  }

  shade_is_bounded(rater, on, shape)
  shade_is_bounded(rater, off, shape)
}

// What's above the shape that has the lowest contrast on this supply.
spec fn Rater.murkiest(self, step_mv: u16) -> Above {
  if @contrast_of(@faintest, step_mv) == @contrast(step_mv) {
    @faintest.above
  } else {
    @ghostliest.above
  }
}

// The wiring really has each of those shapes, wherever its spares are.
pub proof fn the_worst_shapes_exist(rater: Rater, step_mv: u16) {
  claim any shape in 0..rater.wires.shapes { rater.wires.above(shape) == rater.faintest.above }
  claim any shape in 0..rater.wires.shapes { rater.wires.above(shape) == rater.ghostliest.above }
  claim any shape in 0..rater.wires.shapes { rater.wires.above(shape) == rater.murkiest(step_mv) }
}
