import random
import ./gif_reader { unpack }

data Run { byte: u8, length: u8 }

test "runs of pixels read back, from a packer that's used again" (
  first: List<Run>,
  second: List<u8>,
) {
  var packer = Packer.new(0)
  pixels = first.flat_map(run => List.filled(run.length, run.byte))
  expect unpack(packer.pack(pixels)) == pixels
  expect unpack(packer.pack(second)) == second
}

// In noise nearly every pixel takes a code, so these end on each side of a change in width.
test "noise reads back, around each width and a full table" {
  var rng = random.new(1), packer = Packer.new(0)
  noise = List.filled_by(9000, _ => u8(rng.below(256)))
  for (from, to) in [(250, 262), (765, 780), (1800, 1830), (3930, 3980), (9000, 9001)] {
    for size in from..to { expect unpack(packer.pack(noise[..size])) == noise[..size] }
  }
}

test "skipping along runs doesn't change the output, even when the table fills" {
  var rng = random.new(2), pixels = List<u8>()
  for _ in 0..6000 {
    pixels.grow_by(rng.below(60), 0)
    pixels.push(u8(rng.below(200)))
  }

  var skipping = Packer.new(0), plain = Packer.new(255)
  packed = skipping.pack(pixels)
  expect packed.size > 2 * code_limit and packed == plain.pack(pixels)
  expect unpack(packed) == pixels
}
