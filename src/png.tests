import codec
import ./png_reader { Decoded, decode }

test "one black pixel is the file that zlib's own encoder gives" {
  expect codec.hex(encode(Frame { width: 1, height: 1 }, :gray, [0]))
    == "89504e470d0a1a0a0000000d49484452000000010000000108000000003a7e9b55"
      + "0000000a4944415478016360000000020001737501180000000049454e44ae426082"
}

test "a run of any length reads back" {
  for width in 1..=520 {
    pixels = List<u8>.filled(width, 255)
    expect decode(encode(Frame { width, height: 1 }, :gray, pixels)).pixels == pixels
  }
}

test "any pixels read back" (runs: List<(u8, u8)>, colors: Colors) {
  var pixels = List<u8>.filled(6, 7)
  for (byte, count) in runs { pixels.grow_by(Int(count) % 20, byte) }
  pixels.truncate(pixels.size / 6 * 6)
  width = pixels.size / 2 / colors.channels
  expect decode(encode(Frame { width, height: 2 }, colors, pixels))
    == Decoded { width, height: 2, pixels }
}
