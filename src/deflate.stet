// Compresses a PNG's rows with DEFLATE's fixed codes (RFC 1951, section 3.2.6). It only looks for
// runs of one color.
//
// Each byte of a row gets one code, so that vectors can make them all and then join them. The first
// three bytes of a run get its length's symbol, its extra bits and its distance, and the others get
// a code of no bits.
import masks

const min_run = 3
const max_run = 258

// A code is a u16, with its bits at the bottom in the order that they're written, and their number
// from this bit on.
const count_shift = 12

// The bits that don't yet fill a byte are `pending`.
pub data Bits { bytes: List<u8> = [], pending: u64 = 0, pending_count: Int where 0 <= it < 8 = 0 }

// The checksum of a zlib stream (RFC 1950), and the number of bytes that it covers.
pub type Adler { low: Int = 1, high: Int = 0, size: Int = 0 }

// Compressed rows, which can be joined to others at any bit.
pub data Part { bits: Bits = Bits {}, checksum: Adler = Adler {} }

// The lists are scratch space for one row, in groups of 64 bytes. `padded` is the row with a group
// before it, and `repeats` has a bit for each byte that's the same as in the pixel before.
pub type Compressor {
  channels: Int where 1 <= it <= 4,
  part: Part = Part {},
  padded: List<u8>,
  repeats: List<u64>,
  codes: List<u8>,
  packed: List<u8>,
}

pub fn Compressor.new(width: Size, channels: Int) -> Compressor {
  groups = width * channels / 64 + 1
  Compressor {
    channels,
    padded: List<u8>.filled(64 * groups + 64, 0),
    repeats: List<u64>.filled(groups + 1, 0),
    codes: List<u8>.filled(128 * groups, 0),
    packed: List<u8>.filled(72 * groups + 16, 0),
  }
}

pub fn Compressor.finish(take self) -> Part { take @part }

pub fn Compressor.add_row(edit self, row: [u8]) {
  @part.bits.add_code(literal_code(0))  // The row has no filter.
  @part.checksum.append(Adler { high: 1, size: 1 })

  @padded[64..64 + row.size].copy_from(row)
  @part.checksum.append(Adler.of(@padded[64..], row.size))
  find_repeats(@padded, row.size, @channels, edit @repeats)
  keep_runs(edit @repeats)
  code_literals(@padded[64..], @repeats, edit @codes)
  @codes[2 * row.size..].fill(0)
  code_runs(row, @repeats, @channels, edit @codes)
  @part.bits.add_codes(@codes, edit @packed)
}

simd fn find_repeats(padded: [u8], size: Size, channels: Int, edit repeats: [u64]) {
  for group in 0..repeats.size - 1 {
    (bytes, before) = (padded.chunk(group + 1, 64), padded[64 * group + 64 - channels..][..64])
    repeats[group] = masks.bitmask_x64(k => bytes[k] == before[k])
  }

  repeats[0] &= ~u64(0) <<% channels
  repeats[size / 64] &= (u64(1) << (size % 64)) - 1
}

// Clears each bit that isn't one of at least three in a row.
fn keep_runs(edit repeats: [u64]) {
  var earlier: u64 = 0
  for group in 0..repeats.size - 1 {
    (bits, next) = (repeats[group], repeats[group + 1])
    starts = bits & ((bits >> 1) | (next <<% 63)) & ((bits >> 2) | (next <<% 62))
    repeats[group] = starts | (starts <<% 1) | (starts <<% 2) | (earlier >> 63) | (earlier >> 62)
    earlier = starts
  }
}

simd fn code_literals(row: [u8], runs: [u64], edit codes: [u8]) {
  for half in 0..row.size / 32 {
    (bytes, in_run) = (row.chunk(half, 32), u32.wrap(runs[half / 2] >> (32 * (half % 2))))
    var made = [u16(0); 32]
    for k in 0..32 { made[k] = literal_code(bytes[k]) }
    for k in 0..32 {
      made[k] = if (in_run & (u32(1) << k)) != 0 { 0 } else { made[k] }
    }

    edit out = codes.chunk(half, 64)
    for k in 0..32 { out.store_le16(2 * k, made[k]) }
  }
}

inline fn literal_code(byte: u8) -> u16 {
  number = u16(byte)
  is_short = number < 144

  // A long code is a 1 and then the byte. Codes are written from their top bit down.
  var bits = if is_short { number + 0x30 } else { number }
  bits = (bits >> 4) | ((bits & 0x0f) << 4)
  bits = ((bits >> 2) & 0x33) | ((bits & 0x33) << 2)
  bits = ((bits >> 1) & 0x55) | ((bits & 0x55) << 1)
  if is_short { bits | (8 << count_shift) } else { (bits << 1) | (1 | (9 << count_shift)) }
}

simd fn code_runs(row: [u8], runs: [u64], channels: Int, edit codes: [u8]) {
  distance = reversed_code(channels - 1, 5)  // The distance back is one pixel.
  var earlier: u64 = 0, start = 0
  for group, bits in runs {
    before = (bits <<% 1) | (earlier >> 63)
    var starts = bits & ~before, ends = before & ~bits
    var is_open = (earlier >> 63) != 0
    while ends != 0 {
      if not is_open {
        start = 64 * group + masks.first_set_bit(starts)
        starts = masks.clear_first_set_bit(starts)
      }

      code_run(row, start, 64 * group + masks.first_set_bit(ends), distance, edit codes)
      (ends, is_open) = (masks.clear_first_set_bit(ends), false)
    }

    if starts != 0 { start = 64 * group + masks.first_set_bit(starts) }
    earlier = bits
  }
}

inline fn code_run(row: [u8], start: Int, end: Int, distance: u16, edit codes: [u8]) {
  var at = start
  while end - at >= min_run {
    run = min(end - at, max_run)
    codes.store_le32(2 * at, length_codes[run - min_run])
    codes.store_le16(2 * at + 4, distance)
    at += run
  }

  for i in at..end { codes.store_le16(2 * i, literal_code(row[i])) }
}

// The two codes for each length. Lengths come in groups of four symbols, and each group has one
// more extra bit than the last.
const length_codes: List<u32> = List.filled_by(max_run + 1 - min_run, beyond => {
  if beyond == max_run - min_run { return u32(length_symbol(285)) }
  extra = max(u8(beyond).bit_width() - 3, 0)
  extra_code = u32((beyond % (1 << extra)) | (extra << count_shift))
  u32(length_symbol(257 + 4 * extra + (beyond >> extra))) | (extra_code << 16)
})

fn length_symbol(symbol: Int) -> u16 {
  if symbol < 280 { reversed_code(symbol - 256, 7) } else { reversed_code(0xc0 + symbol - 280, 8) }
}

fn reversed_code(bits: Int, count: Int) -> u16 {
  u16(u64(bits).reverse_bits() >> (64 - count)) | u16(count << count_shift)
}

simd fn Bits.add_codes(edit self, codes: [u8], edit packed: [u8]) {
  var pending = @pending, count = u64(@pending_count), size: Size = 0
  var fours = [u64(0); 16], counts = [u64(0); 16]
  for group in 0..codes.size / 128 {
    these = codes.chunk(group, 128)
    for k in 0..16 { fours[k] = these.load_le64(8 * k) }
    if masks.bitmask_x16(k => fours[k] != 0) == 0 { continue }
    for k in 0..16 { (fours[k], counts[k]) = join_four(fours[k]) }

    edit out = packed[size..size + 88]
    var written = 0
    for k in 0..16 {
      pending |= fours[k] <<% Int(count)
      out.store_le64(written, pending)
      total = (count +% counts[k]) & 63
      written += Int(total >> 3)
      (pending, count) = (pending >> Int(total & 56), total & 7)
    }

    size += written
  }

  @bytes.extend(packed[..size])
  (@pending, @pending_count) = (pending, Int(count))
}

// Returns the bits of four codes, and their number, which is at most 36.
inline fn join_four(codes: u64) -> (u64, u64) {
  var bits: u64 = 0, count: u64 = 0
  for i in 0..4 {
    bits |= ((codes >> (16 * i)) & 0x1ff) << Int(count)
    count += (codes >> (16 * i + count_shift)) & 15
  }

  (bits, count)
}

fn Bits.add_code(edit self, code: u16) { @add(code & 0x1ff, code >> count_shift) }

fn Bits.add(edit self, bits: u64, count: Int) {
  var pending = @pending | (bits << @pending_count), left = @pending_count + count
  while left >= 8 {
    @bytes.push(u8.wrap(pending))
    (pending, left) = (pending >> 8, left - 8)
  }

  (@pending, @pending_count) = (pending, left)
}

fn Bits.append(edit self, other: Bits) {
  if other.bytes.last() is some(last) {
    @add(other.bytes[0], 8)
    start = @bytes.size
    @bytes.grow_by(other.bytes.size - 1, 0)
    shift(other.bytes, @pending_count, edit @bytes[start..])
    @pending = u64(last) >> (8 - @pending_count)
  }

  @add(other.pending, other.pending_count)
}

// Moves all but the first byte up by `count` bits, with the top of each going into the next.
simd fn shift(bytes: [u8], count: Int, edit out: [u8]) {
  require 0 <= count < 8, bytes.size == out.size + 1

  for i in 0..out.size {
    out[i] = u8.wrap((u16(bytes[i]) | (u16(bytes[i + 1]) << 8)) >> (8 - count))
  }
}

// The start of a zlib stream of one block, which has fixed codes.
pub fn Part.start() -> Part {
  Part { bits: Bits { bytes: [0x78, 0x01], pending: 0b011, pending_count: 3 } }
}

pub fn Part.append(edit self, other: Part) {
  @bits.append(other.bits)
  @checksum.append(other.checksum)
}

pub fn Part.end(edit self) {
  @bits.add_code(length_symbol(256))
  @bits.add(0, (8 - @bits.pending_count) % 8)
  @bits.bytes.put_be32(u32((@checksum.high << 16) | @checksum.low))
}

const modulus = 65_521

// `padded` is `size` bytes and then zeros, in whole groups of 64.
simd fn Adler.of(padded: [u8], size: Size) -> Adler {
  var sum = 0, weighted = 0

  // Each lane adds up every 32nd byte, for a stretch that's too short for it to wrap.
  for start in 0..padded.size by 1 << 14 {
    stretch = padded[start..].first_items(1 << 14)
    var lows = [u32(0); 32], highs = [u32(0); 32]
    for step in 0..stretch.size / 32 {
      for k in 0..32 { lows[k] = lows[k] +% u32(stretch[32 * step + k]) }
      for k in 0..32 { highs[k] = highs[k] +% lows[k] }
    }

    for k in 0..32 {
      sum += lows[k]
      weighted += 32 * Int(highs[k]) + (size - start - stretch.size - k) * Int(lows[k])
    }
  }

  Adler { low: (1 + sum) % modulus, high: (size + weighted) % modulus, size }
}

fn Adler.append(edit self, other: Adler) {
  @high = (@high + other.high + other.size * (@low - 1)).floor_mod(modulus)
  @low = (@low + other.low - 1).floor_mod(modulus)
  @size += other.size
}
