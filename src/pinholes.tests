import random
import ./fills { Gap }
import ./image { Frame }
import ./images { banded, samples_of }
import ./whole_flood

// A digit is a depth in metres, and a dot is an empty pixel.
fn image_of(rows: [Str]) -> Image {
  samples = rows.flat_map(row => row.bytes.map(mark => {
    if mark.to_digit(10) is some(metres) {
      sample.of(F32(metres), 0.0)
    } else {
      Sample(sample.empty)
    }
  }))

  banded(Frame { width: rows[0].size, height: rows.size }, samples)
}

fn after_closing(rows: [Str], max_gap: Gap, min_jump: F64 = 0.5) -> Image {
  close(image_of(rows), Limits { max_gap, min_jump }).image
}

test "background and sky are removed from a trunk's pinholes, and masked" {
  closed = close(image_of(["922222.", "9292.2.", "922222."]), Limits { max_gap: 1, min_jump: 0.5 })
  expect closed.image == image_of(["922222.", "922222.", "922222."])
  expect closed.mask[0].sorted() == [9, 11]
}

test "a gap as wide as the limit is filled, and one a pixel wider is left whole" {
  rows = ["11111", "19991", "19991", "19991", "11111"]
  expect after_closing(rows, 3) == image_of(["11111"; 5])
  expect after_closing(rows, each(0, 1, 2)) == image_of(rows)
}

test "a thin slit stays open, whichever way it runs" {
  rows = each(
    ["11111", "11111", "19991", "11111", "11111"],
    ["11111", "11911", "11911", "11911", "11111"],
    ["11111", "19111", "11911", "11191", "11111"],
    ["11111", "11191", "11911", "19111", "11111"],
  )

  expect after_closing(rows, 2) == image_of(rows)
}

test "a pinhole that shows two backgrounds is closed at the surface's depth" {
  expect after_closing(["1111", "1591", "1111"], 2) == image_of(["1111"; 3])
}

test "a near surface doesn't grow into a wide gap through a pinhole at its edge" {
  expect after_closing(["11111", "19551", "11111"], 2) == image_of(["11111", "15551", "11111"])
}

test "a dent that's no deeper than the jump is a measurement, and stays" {
  expect after_closing(["111", "121", "111"], 1, 1.0) == image_of(["111", "121", "111"])
}

test "a gap at the picture's edge may be wider than it looks, so it stays" {
  expect after_closing(["191", "111", "11."], 5) == image_of(["191", "111", "11."])
}

// The plain version follows the rule word for word.
data PlainGap { pixels: List<(Int, Int)>, rim: List<Sample> }

// The gap that holds a pixel, and all that's joined to it by nothing nearer than `level`.
fn plain_gap(measured: Image, pixel: (Int, Int), level: Sample) -> PlainGap {
  var gap = PlainGap { pixels: [pixel], rim: [] }, done = 0
  while gap.pixels.get(done) is some((x, y)) {
    done += 1
    for row in max(y - 1, 0)..min(y + 2, measured.frame.height) {
      for column in max(x - 1, 0)..min(x + 2, measured.frame.width) {
        seen = measured.at(column, row)
        if seen >= level { _ = gap.pixels.push_unique((column, row)) } else { gap.rim.push(seen) }
      }
    }
  }

  gap
}

fn PlainGap.is_too_wide(self, frame: Frame, max_gap: Int) -> Bool {
  columns = Set.of(@pixels.map(pixel => pixel.0))
  rows = Set.of(@pixels.map(pixel => pixel.1))
  max(columns.size, rows.size) > max_gap
    or columns.has(0)
    or columns.has(frame.width - 1)
    or rows.has(0)
    or rows.has(frame.height - 1)
}

// What a pixel is filled with, if anything.
fn plain_fill(measured: Image, x: Int, y: Int, limits: Limits) -> Sample? {
  own = measured.at(x, y)
  var farthest_rim: Sample? = none
  loop {
    // The next larger gap is the one that takes in the farthest pixel of this one's rim.
    gap = plain_gap(measured, (x, y), farthest_rim else own)
    if gap.is_too_wide(measured.frame, limits.max_gap) { break }
    farthest_rim = gap.rim.max()
  }

  rim = try farthest_rim
  if F64(sample.depth(own) - sample.depth(rim)) > limits.min_jump { rim } else { none }
}

// A rough wall with winding holes, which cross each other and show several depths and heights.
fn holed_wall(frame: Frame, seed: u64) -> Image {
  var rng = random.new(seed)
  size = frame.width * frame.height
  var samples = List.filled_by(size, _ => sample.of(1.0, F32(rng.below(3) - 1)))
  for _ in 0..rng.below(size / 4 + 1) {
    var x = rng.below(frame.width), y = rng.below(frame.height)
    depth = 2 + rng.below(5)
    for _ in 0..=rng.below(8) {
      if not (0 <= x < frame.width and 0 <= y < frame.height) { break }
      samples[y * frame.width + x] = if depth == 6 {
        sample.empty
      } else {
        sample.of(F32(depth), F32(rng.below(2)))
      }

      x += rng.below(3) - 1
      y += rng.below(3) - 1
    }
  }

  banded(frame, samples)
}

fn expect_plain_result(measured: Image, limits: Limits) {
  closed = close(measured, limits)
  for i, own in samples_of(measured) {
    fill = plain_fill(measured, i % measured.frame.width, i / measured.frame.width, limits)
    expect closed.image.pixel(i) == (fill else own)
    expect closed.mask[0].count(cell => cell == i) == Int(fill is not none)
  }
}

type SmallGap = Int where 0 <= it <= 4

test "it agrees with a plain search" (seed: u64, max_gap: SmallGap) {
  var rng = random.new(seed)
  marks = ["1", "1", "1", "2", "2", "4", "7", "."]
  rows = List.filled_by(7, _ => List.filled_by(9, _ => Text(marks[rng.below(8)])).join(""))
  expect_plain_result(image_of(rows.map(row => row[..])), Limits { max_gap, min_jump: 1.5 })
}

type SmallJump = Int where 0 <= it <= 2

test "gaps of any shape are judged whole" (seed: u64, min_jump: SmallJump) {
  var rng = random.new(seed)
  frame = Frame { width: 1 + rng.below(12), height: 1 + rng.below(12) }
  limits = Limits { max_gap: rng.below(9), min_jump: F64(min_jump) }
  expect_plain_result(holed_wall(frame, seed), limits)
}

fn expect_whole_flood_result(measured: Image, limits: Limits) {
  rims = whole_flood.rims(measured, limits.max_gap)
  var expected = samples_of(measured)
  for i, rim in rims {
    if F64(sample.depth(expected[i]) - sample.depth(rim)) > limits.min_jump { expected[i] = rim }
  }

  expect samples_of(close(measured, limits).image) == expected
}

test "gaps are judged whole across strips and panels" (
  seed: u64,
  is_tall: Bool,
  min_jump: SmallJump,
) {
  var rng = random.new(seed)
  (long, short) = (250 + rng.below(30), 3 + rng.below(10))
  frame = if is_tall {
    Frame { width: short, height: long }
  } else {
    Frame { width: long, height: short }
  }

  limits = Limits { max_gap: [1, 2, 3, 5, 15, 20, 300][rng.below(7)], min_jump: F64(min_jump) }
  expect_whole_flood_result(holed_wall(frame, seed), limits)
}

test "a slit that crosses into the next strip is measured in full" {
  (top, length) = (each(58..=64), each(5, 6))
  rows = List<Str>.filled_by(72, y => if top <= y < top + length { "191" } else { "111" })
  expect after_closing(rows, 5)
    == (if length == 5 { image_of(["111"; 72]) } else { image_of(rows) })
}
