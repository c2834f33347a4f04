// Reads back the PNG files that the program writes.

pub data Decoded { width: Int, height: Int, pixels: List<u8> }

const length_bases = [
  3, 4, 5, 6, 7, 8, 9, 10, 11, 13, 15, 17, 19, 23, 27, 31, 35, 43, 51, 59, 67, 83, 99, 115, 131,
  163, 195, 227, 258,
]

const length_bits = [
  0, 0, 0, 0, 0, 0, 0, 0, 1, 1, 1, 1, 2, 2, 2, 2, 3, 3, 3, 3, 4, 4, 4, 4, 5, 5, 5, 5, 0,
]

type BitReader { bytes: [u8], at: Int = 0 }

fn BitReader.bit(edit self) -> Int {
  @at += 1
  (Int(@bytes[(@at - 1) / 8]) >> ((@at - 1) % 8)) & 1
}

fn BitReader.code(edit self, count: Int) -> Int {
  var code = 0
  for _ in 0..count { code = code * 2 + @bit() }
  code
}

fn BitReader.symbol(edit self) -> Int {
  seven = @code(7)
  if seven < 24 { return 256 + seven }
  eight = seven * 2 + @bit()
  if eight < 192 { return eight - 48 }
  if eight < 200 { return 280 + eight - 192 }
  144 + eight * 2 + @bit() - 400
}

// Handles a file with one IDAT chunk, which is any small one.
pub fn decode(file: [u8]) -> Decoded {
  (width, height) = (Int(file.load_be32(16)), Int(file.load_be32(20)))
  var reader = BitReader { bytes: file[43..], at: 3 }, rows = List<u8>()
  loop {
    symbol = reader.symbol()
    if symbol == 256 { break }
    if symbol < 256 {
      rows.push(u8(symbol))
      continue
    }

    var length = length_bases[symbol - 257]
    for place in 0..length_bits[symbol - 257] { length += reader.bit() << place }
    distance = reader.code(5) + 1
    for _ in 0..length { rows.push(rows[rows.size - distance]) }
  }

  Decoded {
    width,
    height,
    pixels: rows.chunks(rows.size / height).list().flat_map(row => copy row[1..]),
  }
}
