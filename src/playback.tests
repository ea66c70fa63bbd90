// Plays a design for other tests, and keeps every tick.
import ./design { Design }
import ./glass { Glass }
import ./handheld { Handheld, Tick }
import ./presses { Script }
import ./state { State }
import ./wiring

// What happened in a tick, and how it left the game and the glass.
pub data Frame { tick: Tick, state: State, glass: Glass }

pub fn frames(plan: Design, script: Script) -> List<Frame> {
  var device = Handheld.new(plan, wiring.assign(plan.layout, plan.pins)), seen = List<Frame>()
  _ = device.play(plan, script, (_, tick, now) => {
    seen.push(Frame { tick, state: now.state, glass: now.glass })
  })

  seen
}
