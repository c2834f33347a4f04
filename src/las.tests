import random
import ./blocks { positions_in }
import ./points { Position }
import ./las_writer { Record, las_file, with_grid }

fn points_in(file: [u8]) -> List<Position> {
  header = parse_header(file)
  var found = List<Position>()
  records = file[header.points_at..][..header.count * header.layout.record_size]
  _ = header.layout.decode(records, points => found.append(positions_in(points)))
  found
}

test "every version and format reads back" (records: List<(i32, i32, i32)>) {
  expected =
    records.map(((x, y, z)) => vec3(F64(x) / 4.0 + 1000.0, F64(y) / 4.0 + 2000.0, F64(z) / 4.0))
  for (minor, format, size) in [
    (0, 1, 28),
    (1, 0, 20),
    (2, 2, 26),
    (2, 3, 39),
    (3, 4, 57),
    (3, 5, 63),
    (4, 6, 30),
    (4, 7, 36),
    (4, 8, 38),
    (4, 9, 59),
    (4, 10, 67),
  ] {
    file =
      las_file(records.map(((x, y, z)) => Record { x, y, z }), u8(minor), u8(format), u16(size))
    expect points_in(file) == expected
  }
}

// What a text scan would give for that many hundred-millionths of a metre.
fn as_text_reads(units: Int) -> F64 { "{units}e-8".to_float() else panic("that's a number") }

test "a coordinate is the number that its decimals would be in text" (seed: u64) {
  var rng = random.new(seed)
  scale = [1, 1, 5, 25][rng.below(4)] * 10.pow(rng.below(7))
  offset =
    (rng.below(2_000_000_000_000_000) - 1_000_000_000_000_000).round_up(10.pow(rng.below(15)))
  spread = min(1 << 31, 1_000_000_000_000_000 / scale)
  records = List.filled_by(rng.below(17), _ => Record {
    x: i32(rng.below(2 * spread) - spread),
    y: i32(rng.below(2 * spread) - spread),
    z: i32(rng.below(2 * spread) - spread),
  })

  file = with_grid(las_file(records), as_text_reads(scale), as_text_reads(offset))
  expect points_in(file) == records.map(
    p => vec3(
      as_text_reads(p.x * scale + offset),
      as_text_reads(p.y * scale + offset),
      as_text_reads(p.z * scale + offset),
    )
  )
}

fn x_of(stored: i32, scale: F64, offset: F64) -> F64 {
  points_in(with_grid(las_file([Record { x: stored, y: 0, z: 0 }]), scale, offset))[0].x
}

test "an offset may have been rounded by its writer, and a scale needn't be a decimal" {
  expect x_of(3, 0.01, 0.1 + 0.2) == 0.33
  expect x_of(-7, -0.01, 0.0) == 0.07
  expect x_of(6, 1.0 / 3.0, 0.5) == 2.5
  expect x_of(2, 1e-12, 0.0) == 2e-12
  expect x_of(1 << 30, 1e298, 0.5).is_finite()
}

test "a withheld point is left out" {
  records = [Record { x: 0, y: 0, z: 4, flags: 0x80 }, Record { x: 0, y: 0, z: 8, flags: 0x04 }]
  expect points_in(las_file(records, 0)).map(p => p.z) == [1.0, 2.0]
  expect points_in(las_file(records, 2)).map(p => p.z) == [2.0]
  expect points_in(las_file(records, 4, 6, 30)).map(p => p.z) == [1.0]
}

test "a withheld point is left out wherever it is in a block" {
  gone = each(0, 7, 100, 255, 256, 519, 520)
  records = List.filled_by(520, i => Record {
    x: i32(i),
    y: i32(-i),
    z: i32(3 * i),
    flags: if i == gone { 0x04 } else { 0xfb },
  })

  expect points_in(las_file(records, 4, 6, 30)) == records
    .filter(p => p.x != gone)
    .map(p => vec3(F64(p.x) / 4.0 + 1000.0, F64(p.y) / 4.0 + 2000.0, F64(p.z) / 4.0))
}

fn classes_in(file: [u8]) -> List<u8> {
  header = parse_header(file)
  var found = List<u8>()
  _ = header.layout.decode(file[header.points_at..], points => {
    found.extend(points.classes[..points.count])
  })

  found
}

test "each point keeps its class, in whole groups or not" (bytes: List<(u8, u8)>) {
  records =
    bytes.map(((flags, byte_16)) => Record { x: 0, y: 0, z: 0, flags, byte_16 }).repeat(each(1, 8))
  expect classes_in(las_file(records, 0)) == records.map(p => p.flags)
  expect classes_in(las_file(records, each(1, 4)))
    == records.filter(p => p.flags < 0x80).map(p => p.flags % 32)
  expect classes_in(las_file(records, 4, 6, 30))
    == records.filter(p => (p.flags & 0x04) == 0).map(p => p.byte_16)
}

fn problem_with(at: Int, bytes: [u8]) -> Problem? {
  var file = las_file([Record { x: 1, y: 2, z: 3 }], 4, 6, 30)
  file[at..at + bytes.size].copy_from(bytes)
  _ = parse_header(file) catch problem { return problem }
  none
}

test problem_with {
  107, [1]          => none
  107, [2]          => :bad_header
  254, [0xff]       => :bad_header
  24, [2]           => :unknown_version
  25, [5]           => :unknown_version
  104, [0x86]       => :compressed
  104, [11]         => :unknown_format
  105, [29]         => :bad_header
  94, [227, 0]      => :bad_header
  96, [100, 0]      => :bad_header
  137, [0, 0]       => :bad_header
  145, [0xe0, 0x7f] => :bad_header
  177, [0xf8, 0x7f] => :bad_header
}

// The trailer of a file that has no points, and whose records would start at 429.
fn trailer_of(encoding: u8, waveforms_at: u64, records_at: u64, count: u32) -> Trailer? {
  var file = las_file([], 4, 6, 30)
  file[6] = encoding
  file.store_le64(227, waveforms_at)
  file.store_le64(235, records_at)
  file.store_le32(243, count)
  parse_header(file).trailer
}

test "waveforms count as one extended record, unless they're in another file" {
  expect trailer_of(0, 0, 429, 0) is none
  expect trailer_of(4, 999, 0, 0) is none
  expect trailer_of(2, 429, 0, 0) == Trailer { at: 429, count: 1 }
  expect trailer_of(2, 429, 429, 2) == Trailer { at: 429, count: 2 }
  expect trailer_of(2, 999, 429, 2) == Trailer { at: 429, count: 2 }
  expect trailer_of(2, 429, 999, 2) == Trailer { at: 429, count: 3 }
  expect trailer_of(0, 0, each(0, 428, u64.max_value()), 1) fails Problem.bad_header
}
