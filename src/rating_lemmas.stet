// What a rating says about a real glass, whatever picture it shows.
part of rating

proof fn more_energy_is_never_lighter(rater: Rater, low_energy: Int, high_energy: Int, step: Step) {
  require 0 <= low_energy <= high_energy <= 1 << 30
  claim rater.shade(low_energy, step) <= rater.shade(high_energy, step)

  low_rms_mv = rater.driver.rms_mv(low_energy, step)
  high_rms_mv = rater.driver.rms_mv(high_energy, step)
  crystal.more_voltage_is_never_lighter(rater.curve, low_rms_mv, high_rms_mv)
}

proof fn a_higher_step_is_never_lighter(
  rater: Rater,
  energy: Int,
  low_step: Step,
  high_step: Step,
) {
  require 0 <= energy <= 1 << 30, low_step <= high_step
  claim rater.shade(energy, low_step) <= rater.shade(energy, high_step)

  low_rms_mv = rater.driver.rms_mv(energy, low_step)
  high_rms_mv = rater.driver.rms_mv(energy, high_step)
  crystal.more_voltage_is_never_lighter(rater.curve, low_rms_mv, high_rms_mv)
}

proof fn lit_and_ghost_rise_with_the_step(rater: Rater, low_step: Step, high_step: Step) {
  claim if low_step <= high_step {
    rater.lit(low_step) <= rater.lit(high_step) and rater.ghost(low_step) <= rater.ghost(high_step)
  }

  if low_step <= high_step {
    a_higher_step_is_never_lighter(rater, rater.palest.lit_energy, low_step, high_step)
    a_higher_step_is_never_lighter(rater, rater.ghostliest.ghost_energy, low_step, high_step)
  }
}

spec fn Rater.is_for(self, screen: Glass) -> Bool {
  identical(@wires, screen.wires) and identical(@driver, screen.driver) and @curve == screen.curve
}

// The shade that a shape settles at in its worst picture, given what's above it.
spec fn Rater.worst_shade(self, above: Above, is_lit: Bool, step: Step) -> Darkness {
  @shade(@driver.energy_bound(is_lit, above), step)
}

// On a steady supply, no shape settles at a worse shade than that, and one that's at its worst
// settles at just that.
proof fn shade_is_bounded(rater: Rater, screen: Glass, shape: Size) {
  require rater.is_for(screen), shape < screen.wires.shapes

  spec worst = rater.worst_shade(rater.wires.above(shape), screen.lit[shape], screen.step_mv)
  claim if screen.lit[shape] {
    screen.targets[shape] >= worst
  } else {
    screen.targets[shape] <= worst
  }

  claim if screen.is_at_its_worst(shape) { screen.targets[shape] == worst }

  energy = rater.driver.energy_bound(screen.lit[shape], screen.wires.above(shape))
  (rms_mv, bound_rms_mv) = (screen.rms_mv[shape], rater.driver.rms_mv(energy, screen.step_mv))
  glass.voltage_is_bounded(screen, shape, bound_rms_mv)
  crystal.more_voltage_is_never_lighter(
    rater.curve,
    min(rms_mv, bound_rms_mv),
    max(rms_mv, bound_rms_mv),
  )
}

// Every shape's worst shades and contrast are no worse than those that the rater works from.
proof fn two_shapes_stand_for_all(rater: Rater, shape: Size, step: Step) {
  require shape < rater.wires.shapes

  spec lit = rater.worst_shade(rater.wires.above(shape), true, step)
  spec ghost = rater.worst_shade(rater.wires.above(shape), false, step)
  claim lit >= rater.lit(step) and ghost <= rater.ghost(step)
  claim contrast.ratio(lit, ghost) >= rater.contrast(step)

  above = rater.wires.above(shape)
  lit_energy = rater.driver.energy_bound(true, above)
  ghost_energy = rater.driver.energy_bound(false, above)
  more_energy_is_never_lighter(rater, rater.palest.lit_energy, lit_energy, step)
  more_energy_is_never_lighter(rater, ghost_energy, rater.ghostliest.ghost_energy, step)
  contrast.worse_shades_never_raise_the_ratio(lit, ghost, rater.lit(step), rater.ghost(step))
}

// `on` and `off` are the glass with any two pictures, on the same one of the covered supplies.
pub proof fn a_rating_is_a_guarantee(rater: Rater, step: Step, on: Glass, off: Glass, shape: Size) {
  require rater.is_for(on), rater.is_for(off)
  require on.step_mv == off.step_mv, rater.covers(step, on.step_mv)
  claim if on.lit.get(shape) == true { on.targets[shape] >= rater.rate(step).lit }
  claim if off.lit.get(shape) == false { off.targets[shape] <= rater.rate(step).ghost }
  claim if on.lit.get(shape) == true and off.lit.get(shape) == false {
    contrast.ratio(on.targets[shape], off.targets[shape]) >= rater.rate(step).contrast
  }

  if shape < rater.wires.shapes {
    shade_is_bounded(rater, on, shape)
    shade_is_bounded(rater, off, shape)
    two_shapes_stand_for_all(rater, shape, on.step_mv)
  }

  lit_and_ghost_rise_with_the_step(rater, rater.sagged(step), on.step_mv)
  lit_and_ghost_rise_with_the_step(rater, off.step_mv, step)
  if on.lit.get(shape) == true and off.lit.get(shape) == false {
    contrast.worse_shades_never_raise_the_ratio(
      on.targets[shape],
      off.targets[shape],
      rater.worst_shade(rater.wires.above(shape), true, on.step_mv),
      rater.worst_shade(rater.wires.above(shape), false, on.step_mv),
    )
  }
}

// At its worst, the palest shape has the rated lit shade at the end of the sag, and the
// ghostliest the rated ghost at the start. The murkiest has the rater's contrast on each supply,
// and `rate` claims to return one of those.
pub proof fn a_rating_is_reached(rater: Rater, step: Step, on: Glass, off: Glass, shape: Size) {
  require rater.is_for(on), on.lit.get(shape) == true, on.is_at_its_worst(shape)
  require rater.is_for(off), off.lit.get(shape) == false, off.is_at_its_worst(shape)

  spec above = rater.wires.above(shape)
  claim rater.covers(step, rater.sagged(step)) and rater.covers(step, step)
  claim if above == rater.palest.above and on.step_mv == rater.sagged(step) {
    on.targets[shape] == rater.rate(step).lit
  }

  claim if above == rater.ghostliest.above and off.step_mv == step {
    off.targets[shape] == rater.rate(step).ghost
  }

  claim if above == rater.murkiest(on.step_mv) and on.step_mv == off.step_mv {
    contrast.ratio(on.targets[shape], off.targets[shape]) == rater.contrast(on.step_mv)
  }

  shade_is_bounded(rater, on, shape)
  shade_is_bounded(rater, off, shape)
}

// What's above the shape that has the lowest contrast on this supply.
spec fn Rater.murkiest(self, step: Step) -> Above {
  if @contrast_of(@palest, step) == @contrast(step) { @palest.above } else { @ghostliest.above }
}

// The wiring really has each of those shapes, wherever its spares are.
pub proof fn the_worst_shapes_exist(rater: Rater, step: Step) {
  claim any shape in 0..rater.wires.shapes { rater.wires.above(shape) == rater.palest.above }
  claim any shape in 0..rater.wires.shapes { rater.wires.above(shape) == rater.ghostliest.above }
  claim any shape in 0..rater.wires.shapes { rater.wires.above(shape) == rater.murkiest(step) }
}
