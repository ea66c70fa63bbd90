import ./sample_layouts { packed, spelled }

fn four_rows(optics: Optics) -> Glass { Glass.new(wiring.assign(packed(19), 9), optics) }

fn settle(edit glass: Glass) {
  while glass.respond() {}
}

test "a shape darkens quickly and fades slowly" {
  var glass = Glass.new(wiring.assign(packed(1), 2), Optics { lag: 0, rise_ms: 20, fall_ms: 60 })
  var seen = List<Int>()
  for is_lit in [true, true, true, false, false] {
    glass.show(_ => is_lit)
    expect glass.respond()
    seen.push(glass.darkness[0])
  }

  expect seen == [5000, 7500, 8750, 6562, 4921]
  settle(edit glass)
  expect glass.darkness == [0]
}

test "an unlit shape is a ghost, and more so just after a lit one in its column" {
  var glass = four_rows(Optics {})
  glass.show(shape => shape == 0)
  settle(edit glass)
  expect glass.darkness == glass.targets
  expect glass.darkness[0] > 9000
  expect 0 < glass.darkness[2] < glass.darkness[1] < 2000
}

test "more rows give less contrast" {
  gaps = [57, 30, 18, 15].map(pins => {
    var glass = Glass.new(wiring.assign(packed(56), pins), Optics { lag: 0 })
    glass.show(shape => shape == 0)
    glass.rms_mv[0] - glass.rms_mv[55]
  })

  expect gaps.reversed().is_sorted() and gaps[0] > 4 * gaps[3]
}

test "a supply that's given is kept, to a whole millivolt in each step" {
  expect four_rows(Optics { supply_mv: 3001 }).supply_mv() == 3000
}

// Each is 3000 mV over the sum of a lit and an unlit shape's RMS in steps, rounded, times the bias.
test "with no supply given, it's trimmed to suit the crystal" {
  supplies = [57, 30, 22, 18, 15].map(
    pins => Glass.new(wiring.assign(packed(56), pins), Optics {}).supply_mv()
  )
  expect supplies == [3000, 2622, 3087, 3294, 4044]
}

test "a trimmed supply puts lit and unlit shapes either side of the curve's middle" (curve: Curve) {
  rows = each(1, 2, 3, 4, 7, 12, 40)
  var glass =
    Glass.new(wiring.assign(packed(rows * (rows + 1)), 2 * rows + 1), Optics { curve, lag: 0 })
  glass.show(shape => shape == 0)

  // The step is a whole millivolt, and the middle and both voltages are rounded too.
  error_mv = glass.rms_mv[0] + glass.rms_mv[1] - curve.threshold_mv - curve.saturation_mv
  expect glass.wires.rows == rows and -4 <= error_mv <= 4
}

// The proof that a lit shape gets more whole millivolts has a condition, and ordinary glass meets
// it.
test "with the usual crystal and lag, the supply has headroom on any number of rows" {
  optics = Optics {}
  for rows in 1..=32_767 {
    scanner = Driver.new(rows, optics.lag)
    expect Int(scanner.step_around(optics.curve.middle_mv())) * (50 - optics.lag)
      >= 50 * scanner.bias
  }
}

// Shapes 1 and 5 are the closest pair: one is lit below an unlit shape, and the other the reverse.
// They get 1.3775 and 1.3629 steps, and the least supply with headroom is 450 mV.
test "without headroom, a lit shape can tie with an unlit one" {
  voltages = [2, 150, 450].map(supply_mv => {
    var glass = four_rows(Optics { supply_mv: u16(supply_mv), lag: 49 })
    glass.show(shape => shape == 1 or shape == 4)
    (glass.rms_mv[1], glass.rms_mv[5])
  })

  expect voltages == [(0, 0), (68, 68), (206, 204)]
}

type Order = List<Bool> where it.size <= 20
type Pictures = List<u32> where it.size <= 6

test "a spare is scanned as a shape that's never lit" (
  is_shape: Order,
  pictures: Pictures,
  optics: Optics,
) {
  order = is_shape.map(it_is => if it_is { "s" } else { "-" }).join("")
  places = List.filled_by(order.size, place => place).filter(place => is_shape[place])
  pins = each(9, 10, 12, 21)
  var spared = Glass.new(wiring.assign(spelled(order), pins), optics)
  var dummied = Glass.new(wiring.assign(packed(order.size), pins), optics)
  for picture in pictures {
    spared.show(shape => ((picture >> places[shape]) & 1) == 1)
    dummied.show(place => is_shape[place] and ((picture >> place) & 1) == 1)
    _ = (spared.respond(), dummied.respond())
    expect spared.rms_mv == places.map(place => dummied.rms_mv[place])
    expect spared.darkness == places.map(place => dummied.darkness[place])
  }
}
