// Reads the usual lines of a text scan quickly, and leaves every other line to the xyz module.
//
// A usual line starts with three decimals such as -12.345, with one blank or comma after each. They
// have at most eight digits on each side of the point, and fifteen in all. Such a number is a whole
// count of hundred-millionths that a double holds exactly, so one division rounds it just as
// `to_float` would.
//
// A scan's lines have only a few shapes. So it works out where the numbers are once for each shape,
// and looks that up by which of a line's bytes aren't digits.
import ./points { Points, block_size }

// A line is only read if there are this many bytes from its start, since loads go past its end.
const window = 72

type Offset = Int where 0 <= it < 64

const digit_bits: u64 = 0x0f0f_0f0f_0f0f_0f0f
const minus_bit: u64 = 0x80
const digits = ascii_set("0123456789")
const line_breaks = ascii_set("\r\n")

// Where a number is in its line. The eight bytes at `whole_at` are shifted until they end with the
// units, and those at `fraction_at` are masked.
data Field {
  whole_at: Offset = 0,
  whole_shift: Offset = 0,
  sign: u64 = 0,
  fraction_at: Offset = 0,
  fraction_mask: u64 = 0,
}

// `marks` has a bit for each byte that isn't a digit, up to the one after z. A line has this shape
// if it has the same marks, and the same bytes there as `example`. An unused shape has no marks.
data Shape {
  marks: u64 = 0,
  example: [u8; 64] = [0; 64],
  fields: [Field; 3] = [Field {}; 3],
  z_end: Offset = 0,
}

// A block's numbers on one axis. Each u64 has eight digits, one to a byte, and the first is lowest.
data Column {
  wholes: [u64; block_size] = [0; block_size],
  fractions: [u64; block_size] = [0; block_size],
}

// Each line that's read earns a `credit`, and working out a shape costs about three plain lines.
pub type Reader {
  shapes: [Shape; 256] = [Shape {}; 256],
  columns: [Column; 3] = [Column {}; 3],
  credit: Int = 1000,
}

pub fn Reader.new() -> Reader { Reader {} }

// This turns false if the lines have too many shapes, or too few of them are usual.
pub fn Reader.is_paying_off(self) -> Bool { @credit > 0 }

// Adds a point for each line from `start` on, until one isn't usual or the block is full. Returns
// where it stopped.
pub simd fn Reader.read(edit self, text: [u8], start: Size, edit points: Points) -> Size {
  first = points.count
  var at = start, count = first
  while count < block_size and at + window <= text.size {
    line = text[at..at + window]
    var bytes = [u8(0); 64]
    for k in 0..64 { bytes[k] = line[k] }

    // Every separator and line break is a comma or below it.
    var stops = bits_where(k => bytes[k] <= ',')
    stops &= stops -% 1
    stops &= stops -% 1
    if stops == 0 { break }
    marks = bits_where(k => bytes[k] -% '0' > 9) & (stops ^ (stops - 1))

    edit shape = @shapes[Int((marks *% 0x9e37_79b9_7f4a_7c15) >> 56)]
    if shape.marks != marks or (bits_where(k => bytes[k] != shape.example[k]) & marks) != 0 {
      @credit -= 3
      shape = Shape.of(line, marks) else break
    }

    breaks = bits_where(k => (bytes[k] == '\n') | (bytes[k] == '\r'))
    var end = at + breaks.trailing_zeros()
    if end != at + shape.z_end {
      // More blanks and then a comma would make the separators inconsistent.
      if line[shape.z_end + 1] <= ',' { break }
      if breaks == 0 { end += text[end..].find_in_or_end(line_breaks) }
    }

    if text.get(end) != '\n' {
      end += 1
      if text.get(end) != '\n' { break }
    }

    @columns[0].load(count, line, shape.fields[0])
    @columns[1].load(count, line, shape.fields[1])
    @columns[2].load(count, line, shape.fields[2])
    (at, count) = (end + 1, count + 1)
  }

  if count > first {
    @columns[0].convert(first, edit points.xs[first..count])
    @columns[1].convert(first, edit points.ys[first..count])
    @columns[2].convert(first, edit points.zs[first..count])
    points.count = count
    @credit += count - first
  }

  at
}

inline fn bits_where(is_set: fn(Offset) -> Bool) -> u64 {
  var bits: u64 = 0
  for k in 0..64 {
    bits |= if is_set(k) { u64(1) << k } else { 0 }
  }

  bits
}

// Returns none if the line doesn't start in the usual way.
fn Shape.of(line: [u8], marks: u64) -> Shape? {
  (x, x_end) = try Field.at(line, 0)
  (y, y_end) = try Field.at(line, x_end + 1)
  (z, z_end) = try Field.at(line, y_end + 1)
  separator = line[x_end]
  is_usual = separator is ' ' | ',' | '\t'
    and line[y_end] == separator
    and (line[z_end] == separator or line_breaks.has(line[z_end]))
  if not is_usual { return none }

  var shape = Shape { marks, fields: [x, y, z], z_end }
  shape.example.copy_from(line[..64])
  shape
}

// Returns the number at `start`, and its end. That holds for each line of this shape, so it can't
// depend on which the digits are.
inline fn Field.at(line: [u8], start: Size) -> (Field, Size)? {
  is_negative = line[start] == '-'
  whole_at = start + Int(is_negative)
  point = line.skip(whole_at, digits)
  size = point - whole_at
  if not 1 <= size <= 8 { return none }

  fraction_at = point + Int(line[point] == '.')
  end = line.skip(fraction_at, digits)
  places = end - fraction_at
  if places > 8 or size + places > 15 { return none }

  field = Field {
    whole_at,
    whole_shift: 64 - 8 * size,
    sign: if is_negative { minus_bit } else { 0 },
    fraction_at,
    fraction_mask: if places == 0 { 0 } else { digit_bits >> (64 - 8 * places) },
  }

  (field, end)
}

inline fn Column.load(edit self, index: Size, line: [u8], field: Field) {
  @wholes[index] = (line.load_le64(field.whole_at) <<% field.whole_shift) | field.sign
  @fractions[index] = line.load_le64(field.fraction_at) & field.fraction_mask
}

simd fn Column.convert(self, first: Size, edit numbers: [F64]) {
  (wholes, fractions) = (@wholes[first..][..numbers.size], @fractions[first..][..numbers.size])
  for group in 0..numbers.size / 8 {
    var row = [0.0; 8]
    for k in 0..8 {
      row[k] = number_of(wholes[8 * group + k], fractions[8 * group + k])
    }

    for k in 0..8 { numbers[8 * group + k] = row[k] }
  }

  for i in numbers.size / 8 * 8..numbers.size { numbers[i] = number_of(wholes[i], fractions[i]) }
}

inline fn number_of(whole: u64, fraction: u64) -> F64 {
  size = (value_of(whole & digit_bits) * 1e8 + value_of(fraction)) / 1e8
  if (whole & minus_bit) != 0 { -size } else { size }
}

// Joins eight digits in pairs, then in fours and then all together. What wraps is masked off.
// Vectors multiply 64 bits slowly, so the shifts multiply by 10 and by 100.
inline fn value_of(eight: u64) -> F64 {
  pairs = ((eight <<% 3) +% (eight <<% 1) +% (eight >> 8)) & 0x00ff_00ff_00ff_00ff
  fours = (pairs <<% 6) +% (pairs <<% 5) +% (pairs <<% 2) +% (pairs >> 16)
  F64(i32.wrap((fours & 0xffff) * 10_000 + ((fours >> 32) & 0xffff)))
}
