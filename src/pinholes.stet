// Closes the small holes in a surface through which the background, or nothing, shows.
//
// A pixel is a pinhole if nearer pixels hem it in along its row, its column and both diagonals,
// with at most `max_gap` pixels between them. Every pixel is judged on the measured image, so one
// fill never leads to another.
import ./gaps
import ./image { Image }
import ./sample { Sample }

pub type Gap = Int where 0 <= it <= 65_535

// `max_gap` is in pixels. `min_jump` is how many metres behind a surface its background starts.
pub data Limits { max_gap: Gap, min_jump: F64 }

// `mask` is true for each pixel of `image` that doesn't show a measurement.
pub data Closed { image: Image, mask: List<Bool> }

type Line = row | column | falling | rising

pub fn close(measured: Image, limits: Limits) -> Closed {
  claim result.image.frame == measured.frame and result.mask.size == measured.samples.size

  // The mask marks every pixel that was changed, and no other.
  claim every i in 0..measured.samples.size {
    result.mask[i] == (result.image.samples[i] != measured.samples[i])
  }

  // A gap that's wider than the limit is never filled.
  claim every i in 0..measured.samples.size {
    keeps_wide_gaps(
      measured,
      i % measured.frame.width,
      i / measured.frame.width,
      limits.max_gap,
      result.image.samples[i],
    )
  }

  // No part of a gap that's wider than the limit is brought forward to its rim, whatever its shape.
  claim every walk: List<Size>, level: Int {
    if gaps.is_wide_gap(measured, walk, level, limits.max_gap) {
      every pixel in walk { result.image.samples[pixel] >= level }
    }
  }

  // Every pinhole within the limit is closed.
  claim every hole: List<Size>, rim: Sample {
    if gaps.is_pinhole(measured, hole, rim, limits.max_gap) {
      every pixel in hole {
        if is_background(measured.samples[pixel], rim, limits.min_jump) {
          result.image.samples[pixel] <= rim
        }
      }
    }
  }

  // A pixel is only ever replaced by something nearer.
  claim every i in 0..measured.samples.size { result.image.samples[i] <= measured.samples[i] }

  width = measured.frame.width
  var samples = List<Sample>.filled(measured.samples.size, sample.empty)
  samples.parallel_each((i, edit shown) => {
    shown = closed_pixel(measured, i % width, i / width, limits)
  })

  mask = List.filled_by(samples.size, i => samples[i] != measured.samples[i])
  Closed { image: Image { frame: measured.frame, samples }, mask }
}

// A pinhole takes the nearest sample that hems it in along all four lines.
fn closed_pixel(measured: Image, x: Int, y: Int, limits: Limits) -> Sample {
  claim keeps_wide_gaps(measured, x, y, limits.max_gap, result)
  claim result <= measured.at(x, y)

  own = measured.at(x, y)
  across = rim(measured, x, y, :row, limits.max_gap)
  if not is_background(own, across, limits.min_jump) { return own }  // Most pixels end here.

  down = rim(measured, x, y, :column, limits.max_gap)
  falling = rim(measured, x, y, :falling, limits.max_gap)
  rising = rim(measured, x, y, :rising, limits.max_gap)
  surface = max(max(across, down), max(falling, rising))
  if is_background(own, surface, limits.min_jump) { surface } else { own }
}

inline fn is_background(pixel: Sample, surface: Sample, min_jump: F64) -> Bool {
  F64(sample.depth(surface)) + min_jump < F64(sample.depth(pixel))
}

// Returns the nearest sample that hems the pixel in along one line, or its own if there's none.
//
// A run grows from the pixel, each time on the side that's farther away. Once it's longer than
// `max_gap`, its nearest sample is one that it couldn't avoid.
inline fn rim(measured: Image, x: Int, y: Int, line: Line, max_gap: Gap) -> Sample {
  claim result <= measured.at(x, y)
  claim every first: Int, level: Int {
    if is_wide_gap(measured, x, y, line, max_gap, first, level) { result >= level }
  }

  var nearest = measured.at(x, y), before = -1
  prove nearest == seen(measured, x, y, line, 0)
  for length in 1..max_gap + 1 {
    // A wide gap is longer than the run, so it holds the pixel beyond one of the run's ends. The
    // farther of those two is then at least as deep as the gap.
    invariant every first: Int, level: Int {
      if is_wide_gap(measured, x, y, line, max_gap, first, level) { nearest >= level }
    }

    behind = along(measured, x, y, line, before)
    ahead = along(measured, x, y, line, before + length + 1)
    prove behind == seen(measured, x, y, line, before)
    prove ahead == seen(measured, x, y, line, before + length + 1)
    nearest = min(nearest, max(behind, ahead))
    before -= Int(behind > ahead)
  }

  nearest
}

inline fn along(measured: Image, x: Int, y: Int, line: Line, steps: Int) -> Sample {
  match line {
    :row => measured.at(x + steps, y)
    :column => measured.at(x, y + steps)
    :falling => measured.at(x + steps, y + steps)
    :rising => measured.at(x + steps, y - steps)
  }
}

// Whether the pixel, when it shows `shown`, leaves each wide gap through it as deep as it was.
spec fn keeps_wide_gaps(measured: Image, x: Int, y: Int, max_gap: Int, shown: Int) -> Bool {
  every line: Line, first: Int, level: Int {
    if is_wide_gap(measured, x, y, line, max_gap, first, level) { shown >= level }
  }
}

// Whether the pixel is in a straight run of `max_gap + 1` pixels, from `first` steps away, in which
// nothing is nearer than `level`.
spec fn is_wide_gap(
  measured: Image,
  x: Int,
  y: Int,
  line: Line,
  max_gap: Int,
  first: Int,
  level: Int,
) -> Bool {
  first <= 0 <= first + max_gap
    and every steps in first..first + max_gap + 1 { seen(measured, x, y, line, steps) >= level }
}

spec fn seen(measured: Image, x: Int, y: Int, line: Line, steps: Int) -> Int {
  column = if line is :column { x } else { x + steps }
  row = match line {
    :row => y
    :column | :falling => y + steps
    :rising => y - steps
  }

  is_inside = 0 <= column < measured.frame.width and 0 <= row < measured.frame.height
  if is_inside { measured.samples[row * measured.frame.width + column] } else { sample.empty }
}
