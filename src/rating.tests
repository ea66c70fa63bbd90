import ./glass { Glass, Optics }
import ./sample_layouts { packed, spelled }
import ./wiring { Wiring }

// A narrow curve at a low voltage keeps the plain versions quick, and makes rounding matter.
type Low = Int where 0 <= it <= 60
type SmallStep = Int where 0 <= it <= 100
data SmallGlass { threshold_mv: Low, span_mv: Low, lag: driver.Lag }

fn SmallGlass.optics(self) -> Optics {
  saturation_mv = u16(@threshold_mv + @span_mv + 1)
  Optics { curve: Curve { threshold_mv: u16(@threshold_mv), saturation_mv }, lag: @lag }
}

// The glass has this many rows, and a shape below another if it has room.
fn rater_for(rows: Int, lag: driver.Lag, curve: Curve, sag: Sag) -> Rater {
  wires = wiring.assign(packed(2, rows * (rows + 1) - 2), 2 * rows + 1)
  expect wires.rows == rows
  Rater.new(wires, Optics { curve, lag }, sag)
}

// The plain version shows every picture on a real glass, at every millivolt that the sag covers.
fn plain_rating(wires: Wiring, optics: Optics, supply_mv: Int, sag: Sag) -> Rating {
  var worst = Rating { lit: crystal.black, ghost: 0, contrast: 1000 }
  for covered_mv in supply_mv * (100 - sag) / 100..=supply_mv {
    var glass = Glass.new(wires, Optics { ..optics, supply_mv: u16(covered_mv) })
    var lightest = List.filled(wires.shapes, Darkness(crystal.black))
    var darkest = List.filled(wires.shapes, Darkness(0))
    for picture in 0..1 << wires.shapes {
      glass.show(shape => ((picture >> shape) & 1) == 1)
      for shape, shade in glass.targets {
        if glass.lit[shape] {
          lightest[shape] = min(lightest[shape], shade)
        } else {
          darkest[shape] = max(darkest[shape], shade)
        }
      }
    }

    for shape in 0..wires.shapes {
      worst.lit = min(worst.lit, lightest[shape])
      worst.ghost = max(worst.ghost, darkest[shape])
      worst.contrast = min(worst.contrast, contrast.ratio(lightest[shape], darkest[shape]))
    }
  }

  worst
}

// These have 1, 1, 2, 2 and 3 rows, and the fourth has an empty crossing.
table SmallWiring | shapes: Size | pins: wiring.Pins {
  lone            | 1            | 2
  one_row         | 3            | 4
  square          | 4            | 4
  ragged          | 5            | 5
  three_rows      | 9            | 6
}

test "a rating is the worst of every shape, picture and covered supply" (
  layout: SmallWiring,
  small: SmallGlass,
  step: SmallStep,
  sag: Sag,
) {
  wires = wiring.assign(packed(layout.shapes), layout.pins)
  rater = Rater.new(wires, small.optics(), sag)
  expect rater.rate(Step(step))
    == plain_rating(wires, small.optics(), step * rater.driver.bias, sag)
}

test "so is a rating with spares, wherever they are" {
  optics = SmallGlass { threshold_mv: 20, span_mv: 59, lag: 30 }.optics()
  (crossings, pins) = each((3, 4), (4, 4), (7, 6))
  for pattern in 1..1 << crossings {
    order = List.filled_by(crossings, at => if ((pattern >> at) & 1) == 1 { "s" } else { "-" })
    wires = wiring.assign(spelled(order.join("")), pins)
    rater = Rater.new(wires, optics, 5)
    expect rater.rate(40) == plain_rating(wires, optics, 40 * rater.driver.bias, 5)
  }
}

// In these, no shape is below another. They're in the top row, below spares, or some of each.
const lonely_orders: List<Text> = ["a-b-", "-a-b", "-ab-", "a--b", "a-b-c-d-e", "--a--b-c-"]

fn lonely(order: Str) -> Wiring {
  wiring.assign(spelled(order), if order.size == 4 { 4 } else { 6 })
}

test "where no shape is below another, a rating is still just the worst that happens" (
  small: SmallGlass,
  step: SmallStep,
  sag: Sag,
) {
  wires = lonely(each(lonely_orders))
  rater = Rater.new(wires, small.optics(), sag)
  expect rater.rate(Step(step))
    == plain_rating(wires, small.optics(), step * rater.driver.bias, sag)
}

test "a contrast doesn't pair one shape's lit shade with another's ghost" {
  rated = Rater.new(lonely("a--b"), Optics { lag: 30 }, 0).rate(1400)
  expect rated.contrast > contrast.ratio(rated.lit, rated.ghost)
}

test "the lowest contrast can be between the ends of the sag" {
  wires = wiring.assign(packed(9), 6)
  optics = SmallGlass { threshold_mv: 10, span_mv: 29, lag: 45 }.optics()
  rater = Rater.new(wires, optics, 10)
  dips = List.filled_by(60, step => Step(step)).filter(step => {
    rater.rate(step).contrast < min(rater.contrast(rater.sagged(step)), rater.contrast(step))
  })

  expect not dips.is_empty()
  for step in dips {
    expect rater.rate(step) == plain_rating(wires, optics, 3 * Int(step), 10)
  }
}

test "the highest step on the most rows" {
  rater = rater_for(32_767, 49, Curve { threshold_mv: 0, saturation_mv: 65_535 }, 0)
  expect rater.rate(65_535) == Rating { lit: 10_000, ghost: 10_000, contrast: 100 }
}

// The plain version rates each step in full, up to one that's known to be enough.
fn plain_best_step(rater: Rater, ghost_limit: Darkness, last_step: Int) -> u16 {
  var best_step = Step(0), best_contrast = 0
  for step in 0..=last_step {
    rated = rater.rate(Step(step))
    if rated.ghost <= ghost_limit and rated.contrast > best_contrast {
      best_step = Step(step)
      best_contrast = rated.contrast
    }
  }

  best_step
}

type FewRows = Int where 2 <= it <= 13

test "the best step is the first with the highest rating, of those within the ghost limit" (
  rows: FewRows,
  small: SmallGlass,
  sag: Sag,
  ghost_limit: Darkness,
) {
  rater = rater_for(rows, small.lag, small.optics().curve, sag)

  // From here on every ghost is black, so nothing has any contrast.
  expect rater.ghost(200) == crystal.black
  expect rater.best_step(ghost_limit) == plain_best_step(rater, ghost_limit, 200)
}

test "so is the best step where no shape is below another" (
  small: SmallGlass,
  sag: Sag,
  ghost_limit: Darkness,
) {
  rater = Rater.new(lonely(each(lonely_orders)), small.optics(), sag)

  // A ghost below a spare gets as little as half a step, so it takes longer to go black.
  expect rater.shade(rater.palest.ghost_energy, 250) == crystal.black
  expect rater.best_step(ghost_limit) == plain_best_step(rater, ghost_limit, 250)
}

test "the best step with no sag, of every supply" {
  (threshold_mv, saturation_mv) = each((1000, 2000), (0, 1), (0, 65_535), (30_000, 50_000))
  curve = Curve { threshold_mv: u16(threshold_mv), saturation_mv: u16(saturation_mv) }
  rater = rater_for(each(1, 2, 7, 500), each(0, 49), curve, 0)
  ghost_limit = Darkness(each(0, 1000, 10_000))
  expect rater.best_step(ghost_limit)
    == plain_best_step(rater, ghost_limit, 65_535 / rater.driver.bias)
}

test "the highest supply can be the best" {
  // With three rows and this curve, 65,535 mV is the first supply to darken a lit shape at all.
  driver = Driver.new(3, 0)
  lit_rms_mv = u16(driver.rms_mv(driver.worst_energy(true, :shape), 21_845))
  curve = Curve { threshold_mv: lit_rms_mv - 1, saturation_mv: lit_rms_mv }
  expect rater_for(3, 0, curve, 0).best_step(0) == 21_845
  expect rater_for(3, 0, Curve { threshold_mv: lit_rms_mv, saturation_mv: lit_rms_mv + 1 }, 0)
      .best_step(0)
    == 0
}
