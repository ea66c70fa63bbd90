import tasks
import ./glass { Optics }

// This has every kind of line in it.
const whole_design = """
  screen 20 9
  pins 7
  crystal 900 1900
  rise 9
  fall 90
  lag 9
  supply 3000
  lives 2
  pace 2
  seed 5
  button go
  cell a 1
  move go | a in 1 2, a has 0 | a roll 9, a <<= 1, stop
  move beat | ones < 2 | catch, pace -= a
  move beat | lives != a | miss
  art mark
  line 2 0 0 4 4
  fill 0 0 3 0 0 3
  cut 1 1 1
  shape s mark 9 2 flip | a > 1
  spare
  digit d ones 1 1 12 | lives > 0
  print red mark 15 3
  """

// Returns how many bytes of text and film the run wrote.
fn run_whole(plan: Design, pins: wiring.Pins) -> Int {
  session = Session {
    plan,
    wires: wiring.assign(plan.layout, pins),
    script: presses.parse("20 go\n180 end", ["go"]),
    has_log: true,
    still_ticks: Set.of([4]),
    has_film: true,
  }

  var printed = 0, filmed = 0
  session.play(text => printed += text.size, film => filmed += film.size)
  printed + filmed
}

test "a damaged design is refused or played, and never crashes or hangs" (
  position: u16,
  byte: u8?,
) {
  var text = copy whole_design.bytes
  at = Int(position) % text.size
  if byte is some(new_byte) { text[at] = new_byte } else { text.truncate(at) }
  plan = design.parse(text.utf8_lossy()) catch _ { return }
  expect tasks.isolated(limits: tasks.Limits { cpu: :total(10s) }, () => run_whole(plan, 7)) > 0
}

test "any glass can be reported on and filmed" (optics: Optics) {
  expect run_whole(Design { ..design.parse(whole_design), optics }, each(6, 9)) > 0
}

test "so can a design with no shapes" {
  expect run_whole(design.parse("screen 1 1\npins 2"), 2) > 0
}
