// The liquid crystal: the shade that a voltage calls for, and how slowly it gets there.
import ./presses { tick_ms }

// Darkness is in hundredths of a percent.
pub const black = 10_000
pub type Darkness = u16 where it <= black

// The crystal is clear up to its threshold, and black from its saturation on.
pub data Curve { threshold_mv: u16, saturation_mv: u16 } where threshold_mv < saturation_mv

pub fn Curve.middle_mv(self) -> u16 { u16((Int(@threshold_mv) + @saturation_mv + 1) / 2) }

// Between the two it follows an S, the cubic 3x² - 2x³.
pub fn Curve.darkness(self, rms_mv: Int) -> Darkness {
  claim never panics

  if rms_mv <= @threshold_mv { return 0 }
  if rms_mv >= @saturation_mv { return black }
  (above, span) = (rms_mv - @threshold_mv, Int(@saturation_mv - @threshold_mv))
  proof cubic_rises(0, above, span)
  proof cubic_rises(above, span, span)
  u16(black * above * above * (3 * span - 2 * above) / (span * span * span))
}

pub proof fn more_voltage_is_never_lighter(curve: Curve, low_mv: Int, high_mv: Int) {
  require low_mv <= high_mv
  claim curve.darkness(low_mv) <= curve.darkness(high_mv)

  (threshold, span) = (Int(curve.threshold_mv), Int(curve.saturation_mv) - curve.threshold_mv)
  if threshold < low_mv and high_mv < curve.saturation_mv {
    cubic_rises(low_mv - threshold, high_mv - threshold, span)
  }
}

proof fn cubic_rises(low: Int, high: Int, span: Int) {
  require 0 <= low <= high <= span
  claim low * low * (3 * span - 2 * low) <= high * high * (3 * span - 2 * high)
  claim if span > 0 { span * span * span > 0 }

  // The difference is (high - low) times the sum of these.
  prove (span - high) * (2 * high + low) >= 0 and (span - low) * (high + 2 * low) >= 0
}

// The part of its way that a crystal goes in one tick, out of `whole_way`.
const whole_way = 65_536
pub type Speed = u32 where 1 <= it <= whole_way

// Returns the speed of a first-order response with this time constant. With 0, it's instant.
pub fn speed(time_constant_ms: u16) -> Speed {
  u32(whole_way * tick_ms / (tick_ms + Int(time_constant_ms)))
}

// A crystal gets at least 1 nearer to its target and never passes it, or else is there and stays.
pub spec fn is_step(from: Int, to: Int, target: Int) -> Bool {
  if from < target {
    from < to <= target
  } else if from > target {
    target <= to < from
  } else {
    to == from
  }
}

// Returns the darkness one tick later. A step is rounded up, or the crystal would never arrive.
pub inline fn approach(now: Darkness, target: Darkness, rise: Speed, fall: Speed) -> Darkness {
  claim if now < target { now < result <= target }
  claim if now > target { target <= result < now }
  claim if now == target { result == now }

  gap = u32(max(now, target) - min(now, target))
  step = u16((gap * (if now < target { rise } else { fall }) + whole_way - 1) / whole_way)
  u16(if now < target { i32(now) + i32(step) } else { i32(now) - i32(step) })
}

// Returns the light that comes back, in hundredths of a percent. Even black returns a tenth of it.
pub fn reflectance(darkness: Darkness) -> Int { black - Int(darkness) * 9 / 10 }
