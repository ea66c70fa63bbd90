// Designs that the tests of several files share.

pub const drip_design: Str = embed "../examples/drip.design"
pub const drip_presses: Str = embed "../examples/drip.presses"

// A ball comes to the left and the right hand in turn, every 100 ms.
pub const juggle = """
  screen 12 4
  pins 5
  pace 5
  lives 2
  button swap
  cell hand
  cell ball
  move swap |             | hand += 1, hand and= 1
  move beat |             | ball += 1, ball and= 1
  move beat | ball = hand | catch, stop
  move beat |             | miss
  art block
    fill 0 0  2 0  2 2  0 2
  shape ball0 block 0 0 | ball = 0
  shape ball1 block 4 0 | ball = 1
  shape hand0 block 0 2 | hand = 0
  shape hand1 block 4 2 | hand = 1
  shape over block 8 0 | lives = 0
  """

// Four shapes count in binary, so that 16 beats show every picture.
pub const counter = """
  screen 40 40
  pins 4
  pace 10
  cell a
  move beat | | a += 1
  art dot
    line 5 0 0
  shape s0 dot 5 10 | a has 0
  shape s1 dot 13 10 | a has 1
  shape s2 dot 21 10 | a has 2
  shape s3 dot 29 10 | a has 3

  """

// These presses run `counter` for just over its 16 beats.
pub const every_picture = "3400 end"

// Gives some rules a small screen and the fewest pins.
pub fn tiny(rules: Str) -> Text { "screen 20 20\npins 2\n{rules}" }

// The shapes are named s0, s1 and so on.
pub fn crowd(shapes: Int, pins: Int) -> Text {
  lines = List.filled_by(shapes, at => "shape s{at} nothing 0 0\n")
  "screen 1 1\npins {pins}\nart nothing\n" + lines.join("")
}

// Each digit is seven shapes.
pub fn digit_row(count: Int, settings: Str) -> Text {
  lines = List.filled_by(count, at => "digit d{at} ones {5 + 20 * at} 5 24\n")
  "screen 200 40\n{settings}\n" + lines.join("")
}
