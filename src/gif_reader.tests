// A plain reader, written from the GIF89a specification.
import cursor/low_bits

pub fn unpack(packed: [u8]) -> List<u8> {
  var bits = low_bits.reader(packed), pixels = List<u8>(), width = 9
  var strings = List<List<u8>>(), previous = List<u8>()
  loop {
    code = bits.unsigned(width)
    if code == 257 { break }
    if code == 256 {
      strings = List.filled_by(258, byte => List.filled(1, u8.wrap(byte)))
      previous = []
      width = 9
      continue
    }

    if not previous.is_empty() and strings.size < 4096 {
      first = if code < strings.size { strings[code][0] } else { previous[0] }
      strings.push(previous + [first])
    }

    previous = strings[code]
    pixels.extend(previous)
    if strings.size == 1 << width and width < 12 { width += 1 }
  }

  expect bits.remaining() < 8
  pixels
}

// The whole screen, as a viewer would show it.
pub data Frame { pixels: List<u8>, delay_cs: Int }

fn number_at(file: [u8], at: Int) -> Int { file.load_le16(at) }

pub fn frames(file: [u8]) -> List<Frame> {
  expect file.starts_with("GIF89a") and file[10] == 0xf7
  screen_width = number_at(file, 6)
  var screen = List.filled(screen_width * number_at(file, 8), u8(255)), found = List<Frame>()

  // The palette is followed by a count of loops, in which 0 is for ever.
  expect file[13 + 768..13 + 768 + 19] == concat([[0x21, 0xff, 11], "NETSCAPE2.0", [3, 1, 0, 0, 0]])
  var at = 13 + 768 + 19
  while file[at] != 0x3b {
    expect file[at..at + 4] == [0x21, 0xf9, 4, 5] and file[at + 7..at + 9] == [0, 0x2c]
    (delay_cs, clear) = (number_at(file, at + 4), file[at + 6])
    (left, top) = (number_at(file, at + 9), number_at(file, at + 11))
    (width, height) = (number_at(file, at + 13), number_at(file, at + 15))
    expect file[at + 17..at + 19] == [0, 8]
    at += 19
    var packed = List<u8>()
    while file[at] != 0 {
      packed.extend(file[at + 1..at + 1 + file[at]])
      at += 1 + file[at]
    }

    at += 1
    pixels = unpack(packed)
    expect pixels.size == width * height
    for index, pixel in pixels {
      if pixel != clear {
        screen[(top + index / width) * screen_width + left + index % width] = pixel
      }
    }

    found.push(Frame { pixels: screen, delay_cs })
  }

  expect at == file.size - 1
  found
}
