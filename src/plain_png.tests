// A plain PNG encoder, which goes a byte at a time.
import crc
import ./image { Frame }
import ./png { Colors, signature }

const max_chunk_bytes = 1 << 20
const end_of_block = 256
const min_run = 3
const max_run = 258

pub fn encode(frame: Frame, colors: Colors, pixels: [u8]) -> List<u8> {
  require pixels.size == frame.width * frame.height * colors.channels

  var header = List<u8>()
  header.put_be32(u32(frame.width))
  header.put_be32(u32(frame.height))
  header.extend([8, colors.code, 0, 0, 0])  // Eight bits a channel, and no interlacing.

  var file = List<u8>()
  file.extend(signature)
  add_chunk(edit file, "IHDR", header)
  compressed = compress(pixels, frame.width * colors.channels, colors.channels)
  for part in compressed.chunks(max_chunk_bytes) { add_chunk(edit file, "IDAT", part) }
  add_chunk(edit file, "IEND", [])
  file
}

fn add_chunk(edit file: List<u8>, kind: Str, contents: [u8]) {
  file.put_be32(u32(contents.size))
  file.extend(kind)
  file.extend(contents)
  file.put_be32(crc.crc32(crc.crc32(0, kind), contents))
}

// A zlib stream (RFC 1950) of one DEFLATE block with the fixed codes (RFC 1951, section 3.2.6).
fn compress(pixels: [u8], row_size: Int, channels: Int) -> List<u8> {
  var bits = BitWriter { bytes: [0x78, 0x01] }, checksum = Adler {}
  bits.add(0b011, 3)  // This is the last block, and has fixed codes.
  for row in pixels.chunks(row_size) {
    bits.add_symbol(0)  // The row has no filter.
    bits.add_row(row, channels)
    checksum.add([0])
    checksum.add(row)
  }

  bits.add_symbol(end_of_block)
  var stream = bits.finish()
  stream.put_be32(u32((checksum.high << 16) | checksum.low))
  stream
}

type BitWriter { bytes: List<u8>, pending: u64 = 0, pending_count: Int = 0 }

fn BitWriter.add_row(edit self, row: [u8], channels: Int) {
  var at = 0
  while at < row.size {
    limit = if at < channels { 0 } else { min(max_run, row.size - at) }
    var run = 0
    while run < limit and row[at + run] == row[at + run - channels] { run += 1 }
    if run < min_run {
      @add_symbol(Int(row[at]))
      at += 1
    } else {
      @add_length(run)
      @add(reversed(channels - 1, 5), 5)  // The distance back is one pixel.
      at += run
    }
  }
}

// Lengths come in groups of four symbols, and each group has one more extra bit than the last.
fn BitWriter.add_length(edit self, run: Int) {
  if run == max_run { return @add_symbol(285) }
  beyond = run - min_run
  extra = max(u8(beyond).bit_width() - 3, 0)
  @add_symbol(257 + 4 * extra + (beyond >> extra))
  @add(u64(beyond % (1 << extra)), extra)
}

inline fn BitWriter.add_symbol(edit self, symbol: Int) {
  (code, count) = fixed_codes[symbol]
  @add(code, count)
}

inline fn BitWriter.add(edit self, bits: u64, count: Int) {
  @pending |= bits << @pending_count
  @pending_count += count
  if @pending_count >= 32 {
    @bytes.put_le32(u32.wrap(@pending))
    @pending >>= 32
    @pending_count -= 32
  }
}

fn BitWriter.finish(take self) -> List<u8> {
  @bytes.extend(@pending.le_bytes()[..@pending_count.ceil_div(8)])
  @bytes
}

// Each symbol's code, in the order that it's written, and its number of bits.
const fixed_codes: List<(u64, Int)> = List.filled_by(288, symbol => match symbol {
  0..=143 => (reversed(0x30 + symbol, 8), 8)
  144..=255 => (reversed(0x190 + symbol - 144, 9), 9)
  256..=279 => (reversed(symbol - 256, 7), 7)
  else => (reversed(0xc0 + symbol - 280, 8), 8)
})

fn reversed(code: Int, count: Int) -> u64 { u64(code).reverse_bits() >> (64 - count) }

type Adler { low: Int = 1, high: Int = 0 }

// A row is short enough that the sums need reducing only at its end.
fn Adler.add(edit self, row: [u8]) {
  for byte in row {
    @low += Int(byte)
    @high += @low
  }

  @low %= 65_521
  @high %= 65_521
}
