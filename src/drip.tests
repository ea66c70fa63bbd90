// Tests the example game, examples/drip.design.
import random
import ./design
import ./game { Tally }
import ./playback
import ./presses { tick_ms }
import ./sample_designs { drip_design }
import ./state { State }

// A tick, with the names of the shapes that it left lit.
data View { state: State, tally: Tally, lit: Set<Text> }

fn watch(design_text: Str, presses_text: Str) -> List<View> {
  plan = design.parse(design_text)
  playback.frames(plan, presses.parse(presses_text, plan.buttons)).map(frame => {
    var lit = Set<Text>()
    for at, shape in plan.shapes {
      if frame.glass.lit[at] { lit.add(shape.name) }
    }

    View { state: frame.state, tally: frame.tick.tally, lit }
  })
}

test "Drip splashes for a bucket that's just in time, and not for one that's late" {
  (press_ms, is_caught) = each((2860, true), (2900, false))
  views = watch(drip_design, "{press_ms} left\n3600 end")
  expect views[2860 / tick_ms].tally
    == if is_caught { Tally { catches: 1 } } else { Tally { misses: 1 } }
  expect views.any(view => view.lit.has("plink1")) == is_caught
  expect views.any(view => view.lit.has("puddle1")) == not is_caught
}

// This goes by what the player sees and scores, and reads none of Drip's cells.
test "Drip shows a splash only where a drop was caught, and a puddle where one was missed" (
  dice: state.Seed,
  player: u64,
) {
  var rng = random.new(player), text = ""
  for tick in 0..800 {
    while rng.below(8) == 0 {
      text.add("{tick * tick_ms} {["left", "right"][rng.below(2)]}\n")
    }
  }

  views = watch(drip_design.replace("seed 2027", "seed {dice}"), text)
  var caught_at: Int? = none, missed_at: Int? = none
  for tick in 1..views.size {
    (before, now) = (views[tick - 1], views[tick])
    is_beat = not before.state.is_over() and now.state == now.state.without_timer()
    if is_beat {
      landed_at = [1, 2, 3, 4].first_where(tap => before.lit.has("drop{tap}e"))
      caught_at = if now.tally.catches > 0 { landed_at } else { none }
      missed_at = if now.tally.misses > 0 { landed_at } else { none }
    }

    for tap in 1..=4 {
      expect now.lit.has("plink{tap}") == (caught_at == tap and now.lit.has("plumber{tap}"))
      expect now.lit.has("puddle{tap}") == (missed_at == tap)
    }
  }
}
