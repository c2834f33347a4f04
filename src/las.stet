// Scans in ASPRS LAS, versions 1.0 to 1.4, with any of the point formats 0 to 10.
import vectors { vec3 }
import ./points { Points, block_size }

pub const signature = "LASF"

// The size of the header in each minor version.
const header_sizes = [227, 227, 227, 235, 375]
pub const max_header_size = 375

// The size of a record in each point format. A file may add bytes of its own to each.
const record_sizes = [20, 28, 26, 34, 57, 63, 30, 36, 38, 59, 67]

pub table Problem | message: LogLine {
  cut_short       | "it ends before the last point that its header counts"
  uncounted       | "it has more points than its header counts"
  overcounted     | "it has fewer points than its header counts"
  cut_in_trailer  | "it ends before the last extended record that its header counts"
  zeroed          | "more than one of its points is all zero bytes, as in an unfinished download"
  compressed      | "it's compressed (LAZ), so decompress it to LAS first, as through a pipe"
  unknown_version | "its LAS version isn't one of 1.0 to 1.4"
  unknown_format  | "its point format isn't one of 0 to 10"
  bad_header      | "its LAS header is damaged"
}

pub data Header { points_at: Size, count: Size, layout: Layout, trailer: Trailer? }

// The extended records that follow the points, which hold waveforms, a projection or an index.
pub data Trailer { at: Size, count: Int }

// An extended record has a header of its own, which says how many more bytes it has.
pub const extended_header_size = 60

pub data Layout {
  record_size: Int where 20 <= it <= 65_535,
  x: Axis,
  y: Axis,
  z: Axis,
  withheld_bit: u8,                       // The bit of a record's byte 15 that marks it as deleted.
  class_shift: Int where 16 <= it <= 24,  // Where the class is, in the four bytes at `flags_at`.
  class_mask: u8,
}

// These four bytes of a record hold both its withheld bit and its class, in any format.
const flags_at = 13

// An axis's scale and offset, in a unit such as the millimetre that makes both of them whole. Then
// only the division rounds, so a point is the same numbers with any offset, and as text.
data Axis { scale: F64, offset: F64, units_per_metre: F64 }

// The units run from a metre to a nanometre.
const max_places = 9

// `bytes` is the start of the file, up to `max_header_size` bytes if it has that many.
pub fn parse_header(bytes: [u8]) -> Header {
  claim never panics

  // The counted points neither run into a trailer, nor leave room for another before it.
  claim if succeeds and result.trailer is some(trailer) {
    end = result.points_at + result.count * result.layout.record_size
    end <= trailer.at < end + result.layout.record_size
  }

  if bytes.size < 227 { fail Problem.cut_short }
  minor = Int(bytes[25])
  if bytes[24] != 1 or minor > 4 { fail Problem.unknown_version }
  if bytes.size < header_sizes[minor] { fail Problem.cut_short }

  points_at = Int(bytes.load_le32(96))
  if not header_sizes[minor] <= Int(bytes.load_le16(94)) <= points_at { fail Problem.bad_header }

  // Version 1.4 has a wider count, and a writer may fill in either of the two or both.
  legacy_count = u64(bytes.load_le32(107))
  wide_count = if minor == 4 { bytes.load_le64(247) } else { 0 }
  if legacy_count != 0 and wide_count != 0 and legacy_count != wide_count {
    fail Problem.bad_header
  }

  count = Size.of(max(legacy_count, wide_count)) else fail Problem.bad_header
  layout = parse_layout(bytes, minor)
  trailer = parse_trailer(bytes, minor)
  if trailer is some(found) {
    if found.at < points_at { fail Problem.bad_header }
    room = (found.at - points_at) / layout.record_size
    if room > count { fail Problem.uncounted }
    if room < count { fail Problem.overcounted }
  }

  Header { points_at, count, layout, trailer }
}

fn parse_trailer(bytes: [u8], minor: Int) -> Trailer? {
  require 0 <= minor <= 4, bytes.size >= header_sizes[minor]

  // This bit says that the waveforms are in another file.
  waveforms_at = if minor >= 3 and (bytes[6] & 4) == 0 { bytes.load_le64(227) } else { 0 }
  count = if minor == 4 { Int(bytes.load_le32(243)) } else { 0 }

  // The waveforms have a record to themselves, unless they're among those that are counted.
  if waveforms_at != 0 and (count == 0 or waveforms_at < bytes.load_le64(235)) {
    return Trailer { at: Size.of(waveforms_at) else fail Problem.bad_header, count: count + 1 }
  }

  if count == 0 { return none }
  Trailer { at: Size.of(bytes.load_le64(235)) else fail Problem.bad_header, count }
}

// Where the extended record that starts `at` ends, or none if no file could be that long.
pub fn extended_record_end(at: Int, header: [u8]) -> Size? {
  require header.size >= extended_header_size

  size = try Size.of(header.load_le64(20))
  Size.of(at + extended_header_size + size)
}

fn parse_layout(bytes: [u8], minor: Int) -> Layout {
  require bytes.size >= 227

  format = Int(bytes[104])
  if format >= 64 { fail Problem.compressed }  // LAZ sets one of the top two bits.
  min_size = record_sizes.get(format) else fail Problem.unknown_format
  record_size = Int(bytes.load_le16(105))
  if record_size < min_size { fail Problem.bad_header }

  Layout {
    record_size,
    x: Axis.of(bytes.load_le64(131), bytes.load_le64(155)),
    y: Axis.of(bytes.load_le64(139), bytes.load_le64(163)),
    z: Axis.of(bytes.load_le64(147), bytes.load_le64(171)),
    withheld_bit: if format >= 6 { 0x04 } else if minor > 0 { 0x80 } else { 0 },
    class_shift: if format >= 6 { 24 } else { 16 },
    class_mask: if format < 6 and minor > 0 { 0x1f } else { 0xff },
  }
}

fn Axis.of(scale_bits: u64, offset_bits: u64) -> Axis {
  (scale, offset) = (F64.from_bits(scale_bits), F64.from_bits(offset_bits))

  // It has to tell its coordinates apart, and keep all of them finite.
  if scale == 0.0 or not (scale.abs() * F64(1 << 31) + offset.abs()).is_finite() {
    fail Problem.bad_header
  }

  var units_per_metre = 1.0
  for _ in 0..=max_places {
    if as_whole(scale * units_per_metre) is some(whole_scale)
        and as_whole(offset * units_per_metre) is some(whole_offset) {
      return Axis { scale: whole_scale, offset: whole_offset, units_per_metre }
    }

    units_per_metre *= 10.0
  }

  Axis { scale, offset, units_per_metre: 1.0 }
}

// The whole number that this is, but for rounding, if a double holds all of its digits.
fn as_whole(number: F64) -> F64? {
  whole = number.round()
  is_close = (number - whole).abs() <= 2.0 * F64.epsilon() * whole.abs()
  if is_close and whole.abs() < F64(1 << 53) { whole } else { none }
}

inline fn Axis.metres(self, stored: u32) -> F64 {
  (F64(i32.wrap(stored)) * @scale + @offset) / @units_per_metre
}

inline fn Layout.class_in(self, flags: u32) -> u8 { u8.wrap(flags >> @class_shift) & @class_mask }

// How many records are nothing but zero bytes, as an unfinished download has where nothing arrived.
pub type ZeroRecords { count: Int }

pub fn ZeroRecords.new() -> ZeroRecords { ZeroRecords { count: 0 } }

// Adds up those of one scan. That may have one, which could be a real point at the header's offset.
pub fn ZeroRecords.add(edit self, more: ZeroRecords) {
  @count += more.count
  if @count > 1 { fail Problem.zeroed }
}

// Passes on the points of whole records, without those that are withheld.
pub fn Layout.decode(self, records: [u8], use: fn(Points)) -> ZeroRecords {
  require records.size % @record_size == 0

  var points = Points {}, zero_count = 0
  for block in records.chunks(block_size * @record_size) {
    count = block.size / @record_size
    if not (count % 8 == 0 and @decode_groups(block, count / 8, edit points)) {
      zero_count += @decode_each(block, edit points)
    }

    use(points)
  }

  ZeroRecords { count: zero_count }
}

// Decodes groups of eight records with vectors. Returns false if any should have been left out, or
// may be all zeros.
simd fn Layout.decode_groups(self, block: [u8], groups: Int, edit points: Points) -> Bool {
  require 0 <= groups <= block_size / 8, block.size == 8 * groups * @record_size

  (size, x, y, z) = (@record_size, @x, @y, @z)
  var all_flags = [u32(0); 8], least_bits = [u32.max_value(); 8]
  for group in 0..groups {
    first = 8 * group
    var xs = [u32(0); 8], ys = [u32(0); 8], zs = [u32(0); 8], flags = [u32(0); 8]
    for k in 0..8 {
      at = (first + k) * size
      xs[k] = block.load_le32(at)
      ys[k] = block.load_le32(at + 4)
      zs[k] = block.load_le32(at + 8)
      flags[k] = block.load_le32(at + flags_at)
    }

    for k in 0..8 { points.xs[first + k] = x.metres(xs[k]) }
    for k in 0..8 { points.ys[first + k] = y.metres(ys[k]) }
    for k in 0..8 { points.zs[first + k] = z.metres(zs[k]) }
    for k in 0..8 { points.classes[first + k] = @class_in(flags[k]) }
    for k in 0..8 { all_flags[k] |= flags[k] }
    for k in 0..8 { least_bits[k] = min(least_bits[k], xs[k] | ys[k] | zs[k]) }
  }

  points.count = 8 * groups
  var any_flags: u32 = 0
  for k in 0..8 { any_flags |= all_flags[k] }
  ((any_flags >> 16) & @withheld_bit) == 0 and not least_bits.has(0)
}

// Returns how many of the records are all zeros.
fn Layout.decode_each(self, block: [u8], edit points: Points) -> Int {
  var zero_count = 0
  points.count = 0
  for at in 0..block.size by @record_size {
    if block[at..at + @record_size].all(byte => byte == 0) { zero_count += 1 }
    record = block[at..at + flags_at + 4]
    if (record[15] & @withheld_bit) != 0 { continue }
    points.classes[points.count] = @class_in(record.load_le32(flags_at))
    points.push(
      vec3(
        @x.metres(record.load_le32(0)),
        @y.metres(record.load_le32(4)),
        @z.metres(record.load_le32(8)),
      )
    )
  }

  zero_count
}
