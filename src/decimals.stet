// Reads the usual lines of a text scan quickly, and leaves every other line to the xyz module.
//
// A usual line starts with three decimals such as -12.345, which are below 90 million and have at
// most eight places, with one blank or comma after each. Such a number is a whole count of
// hundred-millionths that a double holds exactly, so one division rounds it just as `to_float`
// would.
import masks
import ./points { Points, block_size }

// A line is only read if there are this many bytes from its start, since loads go past its end.
const window = 96

// A block's numbers on one axis. Each u64 has eight digits, one to a byte, and the first is lowest.
data Column {
  wholes: [u64; block_size] = [0; block_size],
  fractions: [u64; block_size] = [0; block_size],
}

// A negative number has this bit in its whole part.
const minus_bit = 7
const digit_bits: u64 = 0x0f0f_0f0f_0f0f_0f0f

pub type Reader { x: Column = Column {}, y: Column = Column {}, z: Column = Column {} }

pub fn Reader.new() -> Reader { Reader {} }

// Adds a point for each line from `start` on, until one isn't usual or the block is full. Returns
// where it stopped.
pub simd fn Reader.read(edit self, text: [u8], start: Size, edit points: Points) -> Size {
  first = points.count
  var at = start, count = first
  while count < block_size and at + window <= text.size {
    line = text[at..at + window]
    others = masks.bitmask_x64(k => line[k] -% '0' > 9)
    breaks = masks.bitmask_x64(k => (line[k] == '\n') | (line[k] == '\r'))

    x_end = @x.read(count, line, others, 0) else break
    y_end = @y.read(count, line, others, x_end + 1) else break
    z_end = @z.read(count, line, others, y_end + 1) else break
    separator = line[x_end]
    if not (separator is ' ' | ',' | '\t') or line[y_end] != separator { break }

    var end = at + masks.first_set_bit(breaks)
    if end != at + z_end {
      // More blanks and then a comma would make the separators inconsistent.
      if line[z_end] != separator or line[z_end + 1] <= ',' { break }
      if breaks == 0 { end += text[end..].find_in_or_end(line_breaks) }
    }

    if text.get(end) == '\r' { end += 1 }
    if text.get(end) != '\n' { break }
    (at, count) = (end + 1, count + 1)
  }

  if count > first {
    @x.convert(first, edit points.xs[first..count])
    @y.convert(first, edit points.ys[first..count])
    @z.convert(first, edit points.zs[first..count])
    points.count = count
  }

  at
}

const line_breaks = ascii_set("\r\n")

// Stores the digits of the number at `start`, and returns its end. `others` has a bit for each of
// the line's bytes that isn't a digit.
inline fn Column.read(edit self, index: Size, line: [u8], others: u64, start: Int) -> Int? {
  sign = Int(line[start] == '-')
  whole_at = start + sign
  digits = masks.first_set_bit(others >> whole_at)
  if not (1 <= digits <= 7 or (digits == 8 and line[whole_at] != '9')) { return none }

  fraction_at = whole_at + digits + Int(line[whole_at + digits] == '.')
  places = masks.first_set_bit(others >> fraction_at)
  if places > 8 { return none }

  whole = (line.load_le64(whole_at) & digit_bits) <<% (64 - 8 * digits)
  @wholes[index] = whole | (u64(sign) << minus_bit)
  @fractions[index] = line.load_le64(fraction_at) & first_digits[places]
  fraction_at + places
}

// For each count, the bits of that many digits.
const first_digits: List<u64> =
  List.filled_by(9, count => digit_bits >> (32 - 4 * count) >> (32 - 4 * count))

simd fn Column.convert(self, first: Size, edit numbers: [F64]) {
  (wholes, fractions) = (@wholes[first..][..numbers.size], @fractions[first..][..numbers.size])
  for i in 0..numbers.size {
    size = (value_of(wholes[i] & digit_bits) * 1e8 + value_of(fractions[i])) / 1e8
    numbers[i] = if (wholes[i] & (1 << minus_bit)) != 0 { -size } else { size }
  }
}

// Joins the digits in pairs, then in fours and then all eight. What wraps is masked off.
inline fn value_of(digits: u64) -> F64 {
  pairs = (digits *% 10 +% (digits >> 8)) & 0x00ff_00ff_00ff_00ff
  fours = (pairs *% 100 +% (pairs >> 16)) & 0x0000_ffff_0000_ffff
  F64(i32.wrap((fours & 0xffff) * 10_000 + (fours >> 32)))
}
