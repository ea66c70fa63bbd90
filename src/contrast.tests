import ./design
import ./playback
import ./presses

expect ratio(10_000, 0) == 1000
expect ratio(5000, 5000) == 100

// Returns the meter's readings, and the glass as it was after each tick.
fn watch_run(plan: design.Design, presses_text: Str) -> (List<Reading>, List<Glass>) {
  frames = playback.frames(plan, presses.parse(presses_text, plan.buttons))
  var meter = Meter.new(plan.shapes.size)
  for frame in frames { meter.watch(frame.tick, frame.glass) }
  (meter.readings(), frames.map(frame => frame.glass))
}

// The two rows have 1/2 bias, so a step of 1000 mV gives a lit shape 1581 mV, and any other 707.
fn measure(presses_text: Str) -> List<Reading> {
  plan = design.parse("""
    screen 1 1
    pins 4
    crystal 800 1500
    supply 2000
    lag 0
    rise 20
    fall 20
    button flip
    cell on
    move flip || on += 1
    art nothing
    shape blinks nothing 0 0 | on has 0
    shape steady nothing 0 0
    shape unused nothing 0 0 | lives = 0
    shape filler nothing 0 0 | lives = 0
    """)
  watch_run(plan, presses_text).0
}

test "a shape that's lit for two ticks gets to 75%, and trails through 37% and 18%" {
  expect measure("0 flip\n40 flip") == [
    Reading {
      weakest_lit_mv: 1581,
      strongest_unlit_mv: 707,
      darkest: 7500,
      longest_trail_ticks: 2,
    },
    Reading { weakest_lit_mv: 1581, darkest: 10_000 },
    Reading { strongest_unlit_mv: 707 },
    Reading { strongest_unlit_mv: 707 },
  ]
}

test "trails don't add up, and the longest is kept" {
  expect measure("0 flip\n1000 flip\n3000 flip\n3020 flip")[0].longest_trail_ticks == 3
}

test "a run in which nothing happens is still measured" {
  expect measure("0 end")[1] == Reading { weakest_lit_mv: 1581, darkest: 5000 }
}

// Shape N is lit by bit N of a cell, and button N sets the cell to picture N. The columns lag, so a
// shape's voltage depends on the one above it.
fn slideshow(pictures: [u8], rise_ms: u8, fall_ms: u8) -> design.Design {
  var text = "screen 1 1\npins 6\nlag 30\nrise {rise_ms}\nfall {fall_ms}\ncell on\nart nothing\n"
  for bit in 0..8 { text.add("shape s{bit} nothing 0 0 | on has {bit}\n") }
  for at, picture in pictures { text.add("button b{at}\nmove b{at} || on = {picture}\n") }
  design.parse(text)
}

data Slide { picture: u8, ticks: Int where 1 <= it <= 40 }
type Slides = List<Slide> where it.size <= 8

fn watch_slides(slides: [Slide], rise_ms: u8, fall_ms: u8) -> (List<Reading>, List<Glass>) {
  plan = slideshow(slides.map(slide => slide.picture), rise_ms, fall_ms)
  var text = "", ms = 0
  for at, slide in slides {
    text.add("{ms} b{at}\n")
    ms += slide.ticks * presses.tick_ms
  }

  watch_run(plan, "{text}{ms} end")
}

test "the weakest lit voltage and the strongest unlit one are kept, whenever they come" {
  pictures = each([0b11, 0b10, 0b01, 0b00], [0b10, 0b11, 0b00, 0b01])
  (readings, seen) =
    watch_slides(pictures.map(picture => Slide { picture: u8(picture), ticks: 1 }), 0, 0)
  expect Set.of(seen.map(glass => glass.rms_mv[1])) == Set.of([775, 1277, 1734, 2009])
  expect (readings[1].weakest_lit_mv, readings[1].strongest_unlit_mv) == (1734, 1277)
}

// The plain version keeps every tick, and reads them as README.md words the report.
fn plain_reading(seen: [Glass], shape: Size) -> Reading {
  trails = seen.split_where(glass => {
    glass.lit[shape] or Int(glass.darkness[shape]) - glass.targets[shape] <= 1000
  })

  Reading {
    weakest_lit_mv: seen.filter(glass => glass.lit[shape]).map(glass => glass.rms_mv[shape]).min(),
    strongest_unlit_mv: seen
      .filter(glass => not glass.lit[shape])
      .map(glass => glass.rms_mv[shape])
      .max(),
    darkest: seen.map(glass => glass.darkness[shape]).max() else 0,
    longest_trail_ticks: trails.map(trail => trail.size).max() else 0,
  }
}

test "the readings match a plain version that keeps every tick" (
  slides: Slides,
  rise_ms: u8,
  fall_ms: u8,
) {
  (readings, seen) = watch_slides(slides, rise_ms, fall_ms)
  expect readings == List.filled_by(8, shape => plain_reading(seen, shape))
}

test "a trail is over 10 points darker than the shade that it's fading to, and not just 10" {
  var ticks: List<Ticks> = [4, 4, 4]
  count_trails(edit ticks, [false, false, true], [1500, 1501, 9000], [500, 500, 500])
  expect ticks == [0, 5, 0]
}

// At 1640 ms, `last` is lit again just as it has faded to its lit shade, so no crystal moves.
test "being lit ends a trail, even on a tick when nothing moves" {
  var text = """
    screen 1 1
    pins 6
    lag 49
    rise 0
    fall 520
    button on
    button off
    cell step
    cell is_on 1
    move on  || step += 1, is_on = 1
    move off || is_on = 0
    art nothing
    shape first nothing 0 0 | step > 0
    shape second nothing 0 0 | step = 0
    shape last nothing 0 0 | is_on = 1

    """
  for at in 0..6 { text.add("shape filler{at} nothing 0 0 | lives = 0\n") }
  (readings, seen) = watch_run(design.parse(text), "20 on\n1620 off\n1640 on\n1660 off\n4000 end")
  expect seen[82].lit[2] and seen[82].darkness == seen[81].darkness
  expect readings[2] == plain_reading(seen, 2)
}
