// A plain way to find the largest narrow gap around every pixel, which floods the whole picture.
//
// The flood reaches the pixels in order, from the farthest to the nearest, so each pool of those
// that it has reached is a gap. The next pixel that touches a pool is the farthest on its rim. It
// takes in each narrow pool that it touches, and becomes their root, as in a union-find. A pool
// that's too wide is never taken in, so its root stays the pixel that made it so.
import ./image { Frame, Image }
import ./images { samples_of }
import ./sample { Sample }

// The columns and the rows that a pool spans, including those at both ends.
data Bounds { left: u16, right: u16, top: u16, bottom: u16 }

type Cell =
  | dry             // The flood hasn't reached this pixel.
  | narrow(Bounds)  // It's the root of a pool that's within the limit.
  | wide            // It's the root of a pool that's part of a wide gap.
  | joined(u32)     // It's in the same pool as this other pixel, which is closer to the root.

// For each pixel, the farthest sample on the rim of the largest narrow gap that holds it. A pixel
// that's in no narrow gap gets its own.
pub fn rims(measured: Image, max_gap: Int) -> List<Sample> {
  samples = samples_of(measured)
  if max_gap == 0 { return samples }

  var order = List.filled_by(samples.size, pixel => u32(pixel))
  order.sort_by_int(pixel => sample.empty - samples[pixel])

  var cells = List.filled(samples.size, Cell.dry)
  for pixel in order { reach(edit cells, pixel, measured.frame, max_gap) }
  List.filled_by(cells.size, pixel => samples[find_root(edit cells, pixel)])
}

fn reach(edit cells: [Cell], pixel: u32, frame: Frame, max_gap: Int) {
  (x, y) = (frame.column(pixel), frame.row(pixel))
  var bounds = Bounds { left: u16(x), right: u16(x), top: u16(y), bottom: u16(y) }
  var is_enclosed = 0 < x < frame.width - 1 and 0 < y < frame.height - 1
  for row in max(y - 1, 0)..min(y + 2, frame.height) {
    for column in max(x - 1, 0)..min(x + 2, frame.width) {
      root = find_root(edit cells, row * frame.width + column)
      if cells[root] is :wide { is_enclosed = false }
      if cells[root] is :narrow(pool) {
        bounds = bounds.union(pool)
        cells[root] = :joined(pixel)
      }
    }
  }

  cells[pixel] = if is_enclosed and bounds.width() <= max_gap { :narrow(bounds) } else { :wide }
}

// Halves the path that it follows, so that the next search is shorter.
inline fn find_root(edit cells: [Cell], pixel: Size) -> Size {
  var at = pixel
  while cells[at] is :joined(parent) {
    :joined(grandparent) = cells[parent] else return parent
    cells[at] = :joined(grandparent)
    at = grandparent
  }

  at
}

inline fn Bounds.union(self, other: Bounds) -> Bounds {
  Bounds {
    left: min(@left, other.left),
    right: max(@right, other.right),
    top: min(@top, other.top),
    bottom: max(@bottom, other.bottom),
  }
}

inline fn Bounds.width(self) -> Int { max(Int(@right) - @left, Int(@bottom) - @top) + 1 }
