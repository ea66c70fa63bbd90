// GIF's compression, for pixels of eight bits.
import cursor/low_bits

pub const pixel_bits = 8
const clear_code = 256
const end_code = 257
const first_code = 258
const code_limit = 4096

// Each code from `first_code` on stands for an earlier code's string and one more byte.
pub type Packer {
  // The code for a string and a byte, or 0, is at `byte * code_limit + string`.
  longer: List<u16>,
  // The slots of `longer` that are in use, so that it needn't be swept to be cleared.
  used: List<u32>,
  // Most of a frame is long runs of one byte. These are the codes for 1, 2, 3… of it.
  filler: u8,
  run_codes: List<u16>,
}

pub fn Packer.new(filler: u8) -> Packer {
  Packer { longer: List.filled(256 * code_limit, u16(0)), used: [], filler, run_codes: [filler] }
}

fn Packer.forget(edit self) {
  for slot in @used { @longer[slot] = 0 }
  @used.clear()
  @run_codes.truncate(1)
}

// A code is just wide enough for the newest one.
fn Packer.code_width(self) -> Int { u64(first_code + @used.size - 1).bit_width() }

simd fn run_length(pixels: [u8], byte: u8) -> Size {
  for at, pixel in pixels {
    if pixel != byte { return at }
  }

  pixels.size
}

pub fn Packer.pack(edit self, pixels: [u8]) -> List<u8> {
  @forget()
  var out = low_bits.Writer.new(), at = 0
  out.put(clear_code, @code_width())
  while at < pixels.size {
    var code = Int(pixels[at])
    if code == @filler {
      run = run_length(pixels[at..].first_items(@run_codes.size), @filler)
      code = @run_codes[run - 1]
      at += run
    } else {
      at += 1
    }

    while at < pixels.size {
      next = @longer[Int(pixels[at]) * code_limit + code]
      if next == 0 { break }
      code = next
      at += 1
    }

    out.put(code, @code_width())
    if first_code + @used.size == code_limit {
      out.put(clear_code, @code_width())
      @forget()
    } else {
      // The reader counts a new code after the last string too, which may widen the end code.
      slot = if at < pixels.size { Int(pixels[at]) * code_limit + code } else { 0 }
      new_code = u16(first_code + @used.size)
      @longer[slot] = new_code
      @used.push(u32(slot))
      if pixels.get(at) == @filler and @run_codes.last() == u16(code) { @run_codes.push(new_code) }
    }
  }

  out.put(end_code, @code_width())
  out.finish()
}
