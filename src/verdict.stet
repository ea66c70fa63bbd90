// Judges a run, by picking the shapes that the report's summary names. Each is the first shape with
// the worst of some figure, and figures are compared as they're printed.
import ./contrast { Reading }
import ./crystal { Curve, Darkness }

// A shape is faint if it falls short of its lit shade by more than this.
const faint_margin_tenths = 100

pub data Verdict { shape: Size, figure: Int }

// Which way a figure gets worse.
type Worse = lower | higher

// Shades are printed in tenths of a percent.
pub fn tenths(darkness: Darkness) -> Int { darkness / 10 }

// Its figure is a ratio in hundredths.
pub fn lowest_contrast(readings: [Reading], curve: Curve) -> Verdict? {
  claim is_first_worst(result, :lower, readings.map(reading => reading.worst_ratio(curve)))

  first_worst(readings, :lower, reading => reading.worst_ratio(curve))
}

// Its figure is the ghost's shade in tenths.
pub fn darkest_ghost(readings: [Reading], curve: Curve) -> Verdict? {
  claim is_first_worst(result, :higher, readings.map(reading => printed_ghost(reading, curve)))

  first_worst(readings, :higher, reading => tenths(try reading.ghost(curve)))
}

// Its figure is the tenths by which the shape fell short. Returns none if no shape is faint.
pub fn faintest_shape(readings: [Reading], curve: Curve) -> Verdict? {
  claim is_first_worst(result, :higher, readings.map(reading => faint_by(reading, curve)))

  furthest = try first_worst(readings, :higher, reading => shortfall(reading, curve))
  if furthest.figure > faint_margin_tenths { furthest } else { none }
}

fn shortfall(reading: Reading, curve: Curve) -> Int? {
  tenths(try reading.lit(curve)) - tenths(reading.darkest)
}

// Passes over any shape that has no figure.
fn first_worst(readings: [Reading], worse: Worse, figure_of: fn(Reading) -> Int?) -> Verdict? {
  claim is_first_worst(result, worse, readings.map(reading => figure_of(reading)))

  var worst: Verdict? = none
  for shape, reading in readings {
    figure = figure_of(reading) else continue
    if worst is not some(so_far) or is_worse(figure, so_far.figure, worse) {
      worst = Verdict { shape, figure }
    }
  }

  worst
}

fn is_worse(figure: Int, other: Int, worse: Worse) -> Bool {
  match worse {
    :lower => figure < other
    :higher => figure > other
  }
}

// The verdict gives its shape's own figure, no shape has a worse one, and no earlier shape ties.
// There's no verdict just when no shape has a figure.
spec fn is_first_worst(verdict: Verdict?, worse: Worse, figures: [Int?]) -> Bool {
  worst = verdict else return every known in figures { known is none }
  worst.shape < figures.size
    and figures[worst.shape] == worst.figure
    and every shape, known in figures {
      if known is some(figure) {
        lead = if worse is :lower { figure - worst.figure } else { worst.figure - figure }
        if shape < worst.shape { lead > 0 } else { lead >= 0 }
      }
    }
}

spec fn printed_ghost(reading: Reading, curve: Curve) -> Int? {
  tenths(curve.darkness(try reading.strongest_unlit_mv))
}

// Returns none for a shape that isn't faint. The 100 is the 10.0 points that README.md promises. It
// isn't `faint_margin_tenths`, so that a slip in that constant breaks the proof.
spec fn faint_by(reading: Reading, curve: Curve) -> Int? {
  gap = tenths(curve.darkness(try reading.weakest_lit_mv)) - tenths(reading.darkest)
  if gap > 100 { gap } else { none }
}
