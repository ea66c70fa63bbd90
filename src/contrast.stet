// Measures how well each shape could be told from its ghost during a run.
import ./crystal { Darkness }
import ./glass { Glass }
import ./handheld { Tick }

// A shape that's switched off leaves a trail until it's within this of its ghost's darkness.
const trail_margin = 1000

pub data Reading {
  weakest_lit_mv: Int? = none,      // none if it was never lit
  strongest_unlit_mv: Int? = none,  // none if it was always lit
  darkest: Darkness = 0,
  longest_trail_ticks: Int = 0,
}

pub type Meter { pub readonly readings: List<Reading>, trail_ticks: List<Int>, has_begun: Bool }

pub fn Meter.new(shapes: Size) -> Meter {
  Meter {
    readings: List.filled(shapes, Reading {}),
    trail_ticks: List.filled(shapes, 0),
    has_begun: false,
  }
}

pub fn Meter.watch(edit self, tick: Tick, glass: Glass) {
  if tick.has_new_picture or not @has_begun { @read_voltages(glass) }
  @has_begun = true

  // The tick before the crystals came to rest had them at their targets, which ended any trail.
  if tick.has_moved_crystals { @read_darkness(glass) }
}

fn Meter.read_voltages(edit self, glass: Glass) {
  for shape, rms_mv in glass.rms_mv {
    edit reading = @readings[shape]
    if glass.lit[shape] {
      reading.weakest_lit_mv = min(rms_mv, reading.weakest_lit_mv else rms_mv)
    } else {
      reading.strongest_unlit_mv = max(rms_mv, reading.strongest_unlit_mv else rms_mv)
    }
  }
}

fn Meter.read_darkness(edit self, glass: Glass) {
  for shape, darkness in glass.darkness {
    is_trailing = not glass.lit[shape] and darkness - glass.targets[shape] > trail_margin
    @trail_ticks[shape] = if is_trailing { @trail_ticks[shape] + 1 } else { 0 }
    edit reading = @readings[shape]
    reading.darkest = max(reading.darkest, darkness)
    reading.longest_trail_ticks = max(reading.longest_trail_ticks, @trail_ticks[shape])
  }
}

// Returns how much more light a ghost returns than a lit shape, as a ratio in hundredths.
pub fn ratio(lit: Darkness, ghost: Darkness) -> Int {
  100 * crystal.reflectance(ghost) / crystal.reflectance(lit)
}
