// Measures how well each shape could be told from its ghost during a run.
import ./crystal { Curve, Darkness }
import ./glass { Glass }
import ./handheld { Tick }

// A shape that's switched off leaves a trail until it's within this of the shade that it's
// fading to, which may be lighter than the report's ghost.
const trail_margin = 1000

// The longest run has fewer than 2^28 ticks, so counting them never wraps.
type Ticks = u32

pub data Reading {
  weakest_lit_mv: Int? = none,      // none if it was never lit
  strongest_unlit_mv: Int? = none,  // none if it was always lit
  darkest: Darkness = 0,
  longest_trail_ticks: Int = 0,
}

// The lightest shade that it headed for while it was lit, or none if it never was.
pub fn Reading.lit(self, curve: Curve) -> Darkness? { curve.darkness(try @weakest_lit_mv) }

// The darkest shade that it headed for while it was unlit, or none if it never was.
pub fn Reading.ghost(self, curve: Curve) -> Darkness? { curve.darkness(try @strongest_unlit_mv) }

// Returns none for a shape that was always lit, or never.
pub fn Reading.worst_ratio(self, curve: Curve) -> Int? { ratio(try @lit(curve), try @ghost(curve)) }

// Each part of the readings has a list of its own, so that a tick updates many shapes at once.
pub type Meter {
  weakest_lit_mv: List<Int?>,
  strongest_unlit_mv: List<Int?>,
  darkest: List<Darkness>,
  trail_ticks: List<Ticks>,
  longest_trail_ticks: List<Ticks>,
  has_begun: Bool = false,
  is_at_rest: Bool = false,
}
  claim if @is_at_rest {
    every ticks in @trail_ticks { ticks == 0 }
  }

pub fn Meter.new(shapes: Size) -> Meter {
  Meter {
    weakest_lit_mv: List.filled(shapes, none),
    strongest_unlit_mv: List.filled(shapes, none),
    darkest: List.filled(shapes, 0),
    trail_ticks: List.filled(shapes, 0),
    longest_trail_ticks: List.filled(shapes, 0),
  }
}

pub fn Meter.readings(self) -> List<Reading> {
  List.filled_by(@darkest.size, shape => Reading {
    weakest_lit_mv: @weakest_lit_mv[shape],
    strongest_unlit_mv: @strongest_unlit_mv[shape],
    darkest: @darkest[shape],
    longest_trail_ticks: @longest_trail_ticks[shape],
  })
}

pub fn Meter.watch(edit self, tick: Tick, glass: Glass) {
  // A trail only runs on while its shape is off and still too dark.
  claim every shape, ticks in @trail_ticks {
    if ticks > 0 {
      not glass.lit[shape] and glass.darkness[shape] > glass.targets[shape] + trail_margin
    }
  }

  if tick.has_new_picture or not @has_begun { @read_voltages(glass) }
  @has_begun = true

  // Crystals that are at rest have no trails, and nothing else changes until one moves.
  if not tick.has_moved_crystals {
    if not @is_at_rest { @trail_ticks.fill(0) }
    @is_at_rest = true
    return
  }

  @is_at_rest = false
  keep_greatest(edit @darkest, glass.darkness)
  count_trails(edit @trail_ticks, glass.lit, glass.darkness, glass.targets)
  keep_greatest(edit @longest_trail_ticks, @trail_ticks)
}

fn Meter.read_voltages(edit self, glass: Glass) {
  for shape, rms_mv in glass.rms_mv {
    if glass.lit[shape] {
      @weakest_lit_mv[shape] = min(rms_mv, @weakest_lit_mv[shape] else rms_mv)
    } else {
      @strongest_unlit_mv[shape] = max(rms_mv, @strongest_unlit_mv[shape] else rms_mv)
    }
  }
}

simd fn keep_greatest<T: Ordered + Plain>(edit greatest: [T], latest: [T]) {
  require latest.size == greatest.size

  for shape, value in latest { greatest[shape] = max(greatest[shape], value) }
}

simd fn count_trails(edit ticks: [Ticks], lit: [Bool], darkness: [Darkness], targets: [Darkness]) {
  require lit.size == ticks.size, darkness.size == ticks.size, targets.size == ticks.size
  claim every shape, count in ticks {
    if count > 0 {
      not lit[shape] and darkness[shape] > targets[shape] + trail_margin
    }
  }

  for shape, is_lit in lit {
    is_trailing = (not is_lit) & (darkness[shape] > targets[shape] + trail_margin)
    ticks[shape] = if is_trailing { ticks[shape] +% 1 } else { 0 }
  }
}

// Returns how much more light a ghost returns than a lit shape, as a ratio in hundredths.
pub fn ratio(lit: Darkness, ghost: Darkness) -> Int {
  100 * crystal.reflectance(ghost) / crystal.reflectance(lit)
}

pub proof fn worse_shades_never_raise_the_ratio(
  lit: Darkness,
  ghost: Darkness,
  lighter_lit: Darkness,
  darker_ghost: Darkness,
) {
  require lighter_lit <= lit, ghost <= darker_ghost
  claim ratio(lighter_lit, darker_ghost) <= ratio(lit, ghost)
}
