test "the curve's ends, middle and quarters" {
  curve = Curve { threshold_mv: 1000, saturation_mv: 2000 }
  expect [0, 1000, 1250, 1500, 1750, 2000, 9000].map(mv => curve.darkness(mv))
    == [0, 0, 1562, 5000, 8437, 10_000, 10_000]
  expect curve.middle_mv() == 1500
}

test "more voltage is never lighter" (curve: Curve, mv: u16, more: u8) {
  expect curve.darkness(mv) <= curve.darkness(Int(mv) + more)
}

test "the widest curve" {
  curve = Curve { threshold_mv: 0, saturation_mv: 65_535 }
  expect curve.darkness(65_534) == 9999
  expect curve.middle_mv() == 32_768
}

test "a time constant of one tick goes half of the way in each" {
  expect approach(0, black, speed(20), speed(0)) == 5000
  expect approach(5000, black, speed(20), speed(0)) == 7500
  expect approach(7500, 100, speed(20), speed(0)) == 100
}

test "about 1/e is left after one time constant" {
  var darkness: Darkness = black
  for _ in 0..2000 / tick_ms { darkness = approach(darkness, 0, speed(0), speed(2000)) }
  expect 3640 <= darkness <= 3720
}

test "a step is 20 / (20 + the setting) of the way, rounded up, or 0.01% less" (
  setting_ms: u16,
  now: Darkness,
  target: Darkness,
) {
  step = (Int(approach(now, target, speed(setting_ms), speed(setting_ms))) - now).abs()
  exact = ((Int(target) - now).abs() * 20).ceil_div(20 + Int(setting_ms))
  expect exact - 1 <= step <= exact
}
