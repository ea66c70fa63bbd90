// A plain reader, written from the GIF89a specification.
import cursor/low_bits

pub fn unpack(packed: [u8]) -> List<u8> {
  var bits = low_bits.reader(packed), pixels = List<u8>(), width = 9
  var strings = List<List<u8>>(), previous = List<u8>()
  loop {
    code = bits.unsigned(width)
    if code == 257 { break }
    if code == 256 {
      strings = List.filled_by(258, byte => List.filled(1, u8.wrap(byte)))
      previous = []
      width = 9
      continue
    }

    if not previous.is_empty() and strings.size < 4096 {
      first = if code < strings.size { strings[code][0] } else { previous[0] }
      strings.push(previous + [first])
    }

    previous = strings[code]
    pixels.extend(previous)
    if strings.size == 1 << width and width < 12 { width += 1 }
  }

  expect bits.remaining() < 8
  pixels
}
