import codec
import random
import ./plain_png
import ./png_reader { Decoded, decode }

// Returns the file, having checked that it's the plain encoder's.
fn encoded(frame: Frame, colors: Colors, pixels: [u8]) -> List<u8> {
  file = encode(
    frame,
    colors,
    List<u8>(),
    (edit out, bytes) => out.extend(bytes),
    (top, end, edit compressor) => {
      for y in top..end {
        compressor.add_row(pixels.chunk(y, frame.width * colors.channels))
      }
    },
  )
  expect file == plain_png.encode(frame, colors, pixels)
  file
}

test "one black pixel is the file that zlib's own encoder gives" {
  expect codec.hex(encoded(Frame { width: 1, height: 1 }, :gray, [0]))
    == "89504e470d0a1a0a0000000d49484452000000010000000108000000003a7e9b55"
      + "0000000a4944415478016360000000020001737501180000000049454e44ae426082"
}

test "a run of any length reads back" {
  for width in 1..=520 {
    pixels = List<u8>.filled(width, 255)
    expect decode(encoded(Frame { width, height: 1 }, :gray, pixels)).pixels == pixels
  }
}

test "any pixels read back" (runs: List<(u8, u8)>, colors: Colors) {
  var pixels = List<u8>.filled(6, 7)
  for (byte, count) in runs { pixels.grow_by(Int(count) % 20, byte) }
  pixels.truncate(pixels.size / 6 * 6)
  width = pixels.size / 2 / colors.channels
  expect decode(encoded(Frame { width, height: 2 }, colors, pixels))
    == Decoded { width, height: 2, pixels }
}

test "runs cross groups, and parts join at any bit" (seed: u64, colors: Colors) {
  var rng = random.new(seed)
  (width, height) = [(700, 2), (64, 40), (3, 900), (17_000, 1)][rng.below(4)]
  frame = Frame { width: 1 + rng.below(width), height: 1 + rng.below(height) }
  size = frame.width * frame.height * colors.channels
  var pixels = List<u8>()
  while pixels.size < size {
    color = List.filled_by(colors.channels, _ => u8(rng.below(256)))
    for i in 0..1 + rng.below([4, 4, 12, 600][rng.below(4)]) { pixels.push(color[i % color.size]) }
  }

  expect decode(encoded(frame, colors, pixels[..size])).pixels == pixels[..size]
}
