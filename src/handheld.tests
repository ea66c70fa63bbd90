import ./driver { Lag }
import ./glass { Optics }
import ./playback
import ./presses { tick_ms }
import ./sample_designs { drip_design }
import ./wiring { Pins }

type DripPins = Pins where 15 <= it <= 60

data Tap { wait: u8, is_right: Bool }

fn drip(optics: Optics) -> Design { Design { ..design.parse(drip_design), optics } }

fn script_of(taps: [Tap], ticks: Int) -> Script {
  var text = "", tick = 0
  for tap in taps {
    tick += tap.wait % 32
    if tick < ticks { text.add("{tick * tick_ms} b{Int(tap.is_right)}\n") }
  }

  presses.parse("{text}{(ticks - 1) * tick_ms} end", ["b0", "b1"])
}

fn history(plan: Design, pins: Pins, script: Script) -> List<(State, Tally)> {
  playback.frames(Design { ..plan, pins }, script).map(frame => (frame.state, frame.tick.tally))
}

test "a game goes the same way on any glass" (optics: Optics, pins: DripPins, taps: List<Tap>) {
  script = script_of(taps, 400)
  expect history(drip(optics), pins, script) == history(drip(Optics {}), 18, script)
}

// Each press shifts a bit into `heard`, so the cell spells out the presses in order.
fn listener() -> Design {
  design.parse("""
    screen 1 1
    pins 2
    button zero
    button one
    cell heard 1
    move zero || heard <<= 1
    move one  || heard <<= 1, heard or= 1
    """)
}

test "a tick gets all of its presses, in order, even if it's the first or the last" {
  plan = listener()
  script =
    presses.parse("0 one\n0 zero\n19 zero\n40 one\n60 one\n60 one\n61 zero\n61 end", plan.buttons)
  expect history(plan, 2, script).map(((now, _)) => now.bytes[state.first_free_cell])
    == [0b1100, 0b1100, 0b1_1001, 0b1100_1110]
}

test "a run is the game alone, given each tick's own presses" (taps: List<Tap>) {
  plan = each(listener(), drip(Optics {}))
  script = script_of(taps, 200)
  var alone = plan.start, expected = List<(State, Tally)>()
  for number in 0..200 {
    pressed = script.presses.filter(press => press.tick == number)
    tally = game.tick(edit alone, plan.moves, pressed.map(press => press.button))
    expected.push((alone, tally))
  }

  expect history(plan, 18, script) == expected
}

// The hand leaves place 1 as the ball lands at `landing`, and the glass takes a second to show it.
fn dodge(landing: Int) -> (Tally, List<Int>) {
  plan = design.parse("""
    screen 1 1
    pins 3
    rise 1000
    fall 1000
    pace 200
    button go
    cell hand 1
    move go   |                    | hand = 2
    move beat | hand = {landing}  | catch
    move beat | hand != {landing} | miss
    art nothing
    shape first nothing 0 0 | hand = 1
    shape second nothing 0 0 | hand = 2
    """)
  var device = Handheld.new(plan, wiring.assign(plan.layout, 3))
  for _ in 0..199 { _ = device.tick(plan, []) }
  tally = device.tick(plan, [0]).tally
  (tally, device.glass.darkness.map(darkness => Int(darkness) / 1000))
}

test "a hand catches before it shows, and its ghost catches nothing" {
  expect dodge(2) == (Tally { catches: 1 }, [9, 0])
  expect dodge(1) == (Tally { misses: 1 }, [9, 0])
}

// The plain version looks at the state afresh, and drives every crossing through every slot.
fn plain_energy(lit: [Bool], shape: Int, rows: Int, bias: Int, lag: Int) -> Int {
  top_of_column = shape - shape % rows
  var energy = 0
  for sign in [1, -1] {
    var previous = 0
    for slot in 0..rows {
      row_wire = if slot == shape % rows { sign * (bias - 1) } else { 0 }
      column_wire = if lit.get(top_of_column + slot) == true { -sign } else { sign }
      energy += lag * (row_wire - previous).pow(2) + (100 - lag) * (row_wire - column_wire).pow(2)
      previous = column_wire
    }
  }

  energy
}

test "every tick matches a plain version that skips no work" (
  rise_ms: u8,
  fall_ms: u8,
  lag: Lag,
  pins: DripPins,
  taps: List<Tap>,
) {
  plan = Design { ..drip(Optics { rise_ms, fall_ms, lag }), pins }
  frames = playback.frames(plan, script_of(taps, 80))
  wires = wiring.assign(plan.layout, pins)
  bias = frames[0].glass.driver.bias
  step_mv = frames[0].glass.supply_mv() / bias
  var expected = List.filled(wires.shapes, 0)
  for now in frames {
    lit = plan.shapes.map(shape => now.state.meets(shape.conditions))
    for shape in 0..lit.size {
      energy = plain_energy(lit, shape, wires.rows, bias, lag)
      rms_mv = (energy * step_mv * step_mv / (200 * wires.rows)).isqrt()
      gap = plan.optics.curve.darkness(rms_mv) - expected[shape]
      speed = 65_536 * 20 / (20 + Int(if gap > 0 { rise_ms } else { fall_ms }))
      expected[shape] += gap.sign() * (gap.abs() * speed).ceil_div(65_536)
    }

    expect now.glass.lit == lit
    expect now.glass.darkness.map(darkness => Int(darkness)) == expected
  }
}
