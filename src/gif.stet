// Writes an animated GIF that loops. A frame holds only the pixels that have changed, and one in
// which none has just makes the frame before it last longer.
import ./art { Area }
import ./canvas { Color }
import ./lzw { Packer }

// This color lets the frame below show through, so a picture can't use it.
const unchanged: u8 = 255

const longest_delay_cs = 65_535
const block_size = 255

pub type Film {
  screen: Area,
  shown: List<u8>,
  changes: List<u8>,
  packer: Packer,
  // The latest frame is held back until it's known how long it lasts.
  held_frame: List<u8>,
  held_cs: Int,
  ready: List<u8>,
}

pub fn Film.new(screen: Area, palette: [Color]) -> Film {
  require palette.size <= unchanged

  var header = copy "GIF89a".bytes
  header.put_le16(u16(screen.width()))
  header.put_le16(u16(screen.height()))
  header.extend([0xf7, 0, 0])  // A palette of 256 colors follows.
  for color in palette {
    header.extend([u8(color.red), u8(color.green), u8(color.blue)])
  }

  header.grow_by(3 * (256 - palette.size), 0)
  header.extend(concat([[0x21, 0xff, 11], "NETSCAPE2.0", [3, 1, 0, 0, 0]]))  // Loop for ever.
  Film {
    screen,
    shown: List.filled(screen.width() * screen.height(), unchanged),
    changes: [],
    packer: Packer.new(unchanged),
    held_frame: [],
    held_cs: 0,
    ready: header,
  }
}

// Shows the pixels for some hundredths of a second. Only those in `changed` may differ from the
// last.
pub fn Film.add(edit self, pixels: [u8], changed: Area, delay_cs: u8) {
  if @held_frame.is_empty() {
    @hold(pixels, @screen)
  } else if not changed.is_empty() {
    @hold(pixels, changed)
  } else if @held_cs + delay_cs > longest_delay_cs {
    @hold(pixels, Area { right: 1, bottom: 1 })
  }

  @held_cs += delay_cs
}

fn Film.hold(edit self, pixels: [u8], area: Area) {
  @release()
  @changes.truncate(area.width() * area.height())
  @changes.grow_to(area.width() * area.height(), 0)
  for y in area.top..area.bottom {
    (from, to) = (@screen.index(area.left, y), @screen.index(area.right, y))
    at = area.index(area.left, y)
    note_changes(pixels[from..to], edit @shown[from..to], edit @changes[at..at + area.width()])
  }

  @held_frame.push(0x2c)
  for number in [area.left, area.top, area.width(), area.height()] {
    @held_frame.put_le16(u16(number))
  }

  @held_frame.extend([0, lzw.pixel_bits])
  packed = @packer.pack(@changes)
  for block in packed.chunks(block_size) {
    @held_frame.push(u8(block.size))
    @held_frame.extend(block)
  }

  @held_frame.push(0)
}

simd fn note_changes(pixels: [u8], edit shown: [u8], edit changes: [u8]) {
  require shown.size == pixels.size, changes.size == pixels.size

  for at, pixel in pixels {
    changes[at] = if pixel == shown[at] { unchanged } else { pixel }
    shown[at] = pixel
  }
}

fn Film.release(edit self) {
  if @held_frame.is_empty() { return }
  @ready.extend([0x21, 0xf9, 4, 0b101])  // The frame stays in place, and has a clear color.
  @ready.put_le16(u16(@held_cs))
  @ready.extend([unchanged, 0])
  @ready.extend(@held_frame)
  @held_frame.clear()
  @held_cs = 0
}

// Returns the next bytes of the file, so that a long film needn't be kept in memory.
pub fn Film.take_ready(edit self) -> List<u8> { replace(edit @ready, []) }

// Returns the rest of the file.
pub fn Film.finish(edit self) -> List<u8> {
  @release()
  @ready.push(0x3b)
  @take_ready()
}
