import ./glass { Optics }
import ./printout { Printout }
import ./sample_designs { crowd }

// On the usual curve, these voltages are 0%, 15.62%, 50%, 84.37% and 100% dark.
const sharp = Reading { weakest_lit_mv: 2000, strongest_unlit_mv: 1000 }
const faint = Reading { weakest_lit_mv: 1500, strongest_unlit_mv: 1000 }
const murky = Reading { weakest_lit_mv: 1750, strongest_unlit_mv: 1250 }
const always_lit = Reading { weakest_lit_mv: 1000 }
const never_lit = Reading { strongest_unlit_mv: 2000 }

// The shapes are named s0, s1 and so on.
fn report_on(readings: [Reading]) -> Printout {
  plan = design.parse(crowd(readings.size, 9))
  glass = Glass.new(wiring.assign(plan.layout, plan.pins), Optics {})
  Printout { text: contrast_report(plan.shapes, glass, readings) }
}

fn worst_of(readings: [Reading]) -> Text { report_on(readings).line("Worst") }

test worst_of {
  [faint, murky, sharp]          => "Worst   s0, with a contrast of 1.81:1"
  [sharp, faint, murky]          => "Worst   s1, with a contrast of 1.81:1"
  [sharp, never_lit, murky]      => "Worst   s2, with a contrast of 3.57:1"
  [sharp, murky, murky]          => "Worst   s1, with a contrast of 3.57:1"
  [always_lit, sharp, never_lit] => "Worst   s1, with a contrast of 10.00:1"
  [always_lit, never_lit]        => "Worst   unknown, as no shape was both lit and unlit"
  []                             => "Worst   unknown, as no shape was both lit and unlit"
}

test "each shape's line has its own readings" {
  trailing = Reading { ..murky, darkest: 8209, longest_trail_ticks: 7 }
  expect report_on([trailing, faint, always_lit, never_lit]).lines_after("Worst") == [
    "Ghost   s3, at 100.0%",
    "Faint   s1, which reached 0.0% and not 50.0%",
    "",
    "shape  row  column  lit mV    lit  ghost mV   ghost  contrast  reached  trail ms",
    "s0     R1   C1        1750  84.3%      1250   15.6%    3.57:1    82.0%       140",
    "s1     R1   C2        1500  50.0%      1000    0.0%    1.81:1     0.0%         0",
    "s2     R1   C3        1000   0.0%         -       -         -     0.0%         0",
    "s3     R1   C4           -      -      2000  100.0%         -     0.0%         0",
  ]
}

expect report_on([sharp]).line("Scan") == "Scan    1/1 duty and 1/2 bias, from 3000 mV"

test "the score is the state's, which rolls over while the catches go on" {
  expect game_summary(5, Tally { catches: 10_000 }, State.new(1, 1, 1)).lines()[0]
    == "Game    10,000 catches and 0 misses in 100 ms: score 0, 1 life left"
}

// Neighbors among these voltages give shades that differ, but often print the same.
const drawn_mv = [0, 1010, 1011, 1030, 1031, 1500, 1969, 1970, 1990, 2000]

// Most of these are about 10 points below one of those shades, where rounding decides the gap.
const drawn_reached = [0, 9, 3999, 4000, 8969, 8970, 8989, 8990, 8999, 9000, 10_000]

type DrawnVoltage = Size where it < drawn_mv.size
type DrawnReached = Size where it < drawn_reached.size
data DrawnShape { lit: DrawnVoltage?, unlit: DrawnVoltage?, reached: DrawnReached }
type DrawnShapes = List<DrawnShape> where it.size <= 20

fn DrawnShape.reading(self) -> Reading {
  Reading {
    weakest_lit_mv: @lit.map(at => drawn_mv[at]),
    strongest_unlit_mv: @unlit.map(at => drawn_mv[at]),
    darkest: u16(drawn_reached[@reached]),
  }
}

// Reads a figure such as 18.7% as 187.
fn figure(cell: Str) -> Int {
  cell.trim_suffix("%").replace(".", "").to_int() else panic("a percentage")
}

// Works out the lines after `Worst` as a reader would, from the shapes' printed lines alone.
fn plain_summary(rows: [Map<Text, Text>]) -> List<Text> {
  var of_ghost = "", darkest = -1, of_faint = "", widest = figure("10.0%")
  for row in rows {
    (name, lit, ghost, reached) = (row["shape"], row["lit"], row["ghost"], row["reached"])
    if ghost != "-" and figure(ghost) > darkest {
      darkest = figure(ghost)
      of_ghost = "Ghost   {name}, at {ghost}"
    }

    if lit != "-" and figure(lit) - figure(reached) > widest {
      widest = figure(lit) - figure(reached)
      of_faint = "Faint   {name}, which reached {reached} and not {lit}"
    }
  }

  [of_ghost, of_faint].filter(line => line != "")
}

test "the summary has the worst of what the shapes' lines show" (shapes: DrawnShapes) {
  printed = report_on(shapes.map(shape => shape.reading()))
  expect printed.summary_after("Worst") == plain_summary(printed.rows())
}
