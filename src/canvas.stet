// Paints the screen. A pixel is one byte: a tint for the scenery behind it, and a shade for the
// crystal in front.
import ./art { Area, Sprite }
import ./crystal { Darkness }
import ./design { Design, Ink }

const shades = 36
const darkest_shade = shades - 1
type Shade = u8 where it <= darkest_shade

// Tint 0 is the bare reflector, and each ink has three strengths to smooth its edges.
const ink_strengths = 3
const colors = (1 + 2 * ink_strengths) * shades

// A pixel of any tint, with no shade.
type Unshaded = u8 where it <= colors - shades

pub data Color { red: Int, green: Int, blue: Int }

const reflector = Color { red: 188, green: 197, blue: 170 }

table ink_color(ink: Ink) -> Color {
  :red   => Color { red: 178, green: 92, blue: 70 }
  :green => Color { red: 92, green: 138, blue: 92 }
}

fn Color.toward(self, other: Color, part: Int, whole: Int) -> Color {
  Color {
    red: @red + (other.red - @red) * part / whole,
    green: @green + (other.green - @green) * part / whole,
    blue: @blue + (other.blue - @blue) * part / whole,
  }
}

// Returns 0 for the bare reflector.
fn ink_strength(pixel: Int) -> Int {
  if pixel < shades { 0 } else { (pixel / shades - 1) % ink_strengths + 1 }
}

fn color_of(pixel: Int) -> Color {
  require 0 <= pixel < colors

  (tint, shade) = (pixel / shades, pixel % shades)
  behind = if tint == 0 {
    reflector
  } else {
    ink = Ink.all[(tint - 1) / ink_strengths]
    reflector.toward(ink_color(ink), ink_strength(pixel), ink_strengths)
  }

  light = crystal.reflectance(u16(crystal.black * shade / darkest_shade))
  Color { red: 0, green: 0, blue: 0 }.toward(behind, light, crystal.black)
}

pub fn palette() -> List<Color> { List.filled_by(colors, pixel => color_of(pixel)) }

// The glass stands above the reflector, so a shape casts a faint shadow down and to the right.
const shadow_offset = 2
const shadow_faintness = 5
const full_weight = art.full_coverage * shadow_faintness

// Each weight says how much of its shape's shade a pixel takes, out of `full_weight`.
type Weight = u8 where it <= full_weight
data Layer { area: Area, weights: List<Weight>, shade: Shade = 0 }

fn Layer.new(sprite: Sprite, screen: Area) -> Layer {
  own = sprite.area
  area = Area {
    ..own,
    right: own.right + shadow_offset,
    bottom: own.bottom + shadow_offset,
  }.overlap(screen)

  var weights = List.filled(area.width() * area.height(), Weight(0))
  for y in own.top..own.bottom {
    for x in own.left..own.right {
      covered = sprite.coverage[own.index(x, y)]
      edit weight = weights[area.index(x, y)]
      weight = max(weight, covered * shadow_faintness)
      if x + shadow_offset < area.right and y + shadow_offset < area.bottom {
        weights[area.index(x + shadow_offset, y + shadow_offset)] = covered
      }
    }
  }

  Layer { area, weights }
}

pub type Canvas {
  pub readonly screen: Area,
  pub readonly pixels: List<u8>,
  scenery: List<Unshaded>,
  layers: List<Layer>,
}

// Every shape starts clear.
pub fn Canvas.new(plan: Design) -> Canvas {
  screen = plan.screen
  var scenery = List.filled(screen.width() * screen.height(), Unshaded(0))
  for print in plan.prints {
    sprite = print.figure.sprite(screen)
    for y in sprite.area.top..sprite.area.bottom {
      for x in sprite.area.left..sprite.area.right {
        covered = Int(sprite.coverage[sprite.area.index(x, y)])
        strength = (covered * ink_strengths + art.full_coverage / 2) / art.full_coverage
        if strength == 0 { continue }
        edit pixel = scenery[screen.index(x, y)]
        if strength >= ink_strength(pixel) {
          pixel = u8((Int(print.ink) * ink_strengths + strength) * shades)
        }
      }
    }
  }

  layers = plan.shapes.map(shape => Layer.new(shape.figure.sprite(screen), screen))
  Canvas { screen, pixels: scenery.map(pixel => u8(pixel)), scenery, layers }
}

// Paints each shape as dark as its crystal, and returns an area that holds all that has changed.
pub fn Canvas.paint(edit self, darkness: [Darkness]) -> Area {
  var stale = Area {}
  for shape, edit layer in @layers {
    shade = u8((Int(darkness[shape]) * darkest_shade + crystal.black / 2) / crystal.black)
    if shade != layer.shade { stale = stale.join(layer.area) }
    layer.shade = shade
  }

  for y in stale.top..stale.bottom {
    (from, to) = (@screen.index(stale.left, y), @screen.index(stale.right, y))
    @pixels[from..to].copy_from(@scenery[from..to])
  }

  for layer in @layers {
    area = layer.area.overlap(stale)
    if layer.shade == 0 { continue }
    for y in area.top..area.bottom {
      (from, to) = (@screen.index(area.left, y), @screen.index(area.right, y))
      weights = layer.weights[layer.area.index(area.left, y)..layer.area.index(area.right, y)]
      darken(edit @pixels[from..to], @scenery[from..to], weights, layer.shade)
    }
  }

  stale
}

// Where shapes overlap, the darkest one shows.
simd fn darken(edit pixels: [u8], scenery: [Unshaded], weights: [Weight], shade: Shade) {
  require scenery.size == pixels.size, weights.size == pixels.size

  for at, weight in weights {
    weighted = (u16(weight) * u16(shade) + full_weight / 2) / full_weight
    pixels[at] = max(pixels[at], scenery[at] + u8(weighted))
  }
}

const text_columns = 100
const text_shades = " .:-=+*#%@"

// Shows the screen in characters, each for a block of pixels that's twice as tall as it's wide.
pub fn Canvas.text(self) -> Text {
  width = @screen.width().ceil_div(text_columns)
  var text = ""
  for top in 0..@screen.bottom by 2 * width {
    var line = ""
    for left in 0..@screen.right by width {
      block = Area { left, top, right: left + width, bottom: top + 2 * width }
      line.push(text_shades[@text_shade(block.overlap(@screen))])
    }

    text.add("{line.trim_end()}\n")
  }

  text
}

// Rounds up, so that the faintest ghost still shows.
fn Canvas.text_shade(self, block: Area) -> Int {
  var lost_light = 0
  for y in block.top..block.bottom {
    for x in block.left..block.right {
      lost_light += reflector.green - color_of(@pixels[@screen.index(x, y)]).green
    }
  }

  (lost_light * (text_shades.size - 1)).ceil_div(reflector.green * block.width() * block.height())
}
