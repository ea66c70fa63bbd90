import ./design
import ./handheld { Handheld }
import ./presses
import ./wiring

expect ratio(10_000, 0) == 1000
expect ratio(5000, 5000) == 100

// The two rows have 1/2 bias, so a step of 1000 mV gives a lit shape 1581 mV, and any other 707.
fn measure(presses_text: Str) -> List<Reading> {
  plan = design.parse("""
    screen 1 1
    pins 4
    crystal 800 1500
    supply 2000
    lag 0
    rise 20
    fall 20
    button flip
    cell on
    move flip || on += 1
    art nothing
    shape blinks nothing 0 0 | on has 0
    shape steady nothing 0 0
    shape unused nothing 0 0 | lives = 0
    shape spare nothing 0 0 | lives = 0
    """)
  var device = Handheld.new(plan, wiring.assign(4, 4)), meter = Meter.new(4)
  device.play(plan, presses.parse(presses_text, plan.buttons), (_, tick, now) => {
    meter.watch(tick, now.glass)
  })

  meter.readings()
}

test "a shape that's lit for two ticks gets to 75%, and trails through 37% and 18%" {
  expect measure("0 flip\n40 flip") == [
    Reading {
      weakest_lit_mv: 1581,
      strongest_unlit_mv: 707,
      darkest: 7500,
      longest_trail_ticks: 2,
    },
    Reading { weakest_lit_mv: 1581, darkest: 10_000 },
    Reading { strongest_unlit_mv: 707 },
    Reading { strongest_unlit_mv: 707 },
  ]
}

test "trails don't add up, and the longest is kept" {
  expect measure("0 flip\n1000 flip\n3000 flip\n3020 flip")[0].longest_trail_ticks == 3
}

test "a run in which nothing happens is still measured" {
  expect measure("0 end")[1] == Reading { weakest_lit_mv: 1581, darkest: 5000 }
}
