// The pools of one flood, each of which is inside the one before.
import ./flood_theory { Spill, is_step, level_of }
import ./image { Image, Pixel }
import ./sample { Sample }

// The columns and the rows that a pool spans, including those at both ends.
pub data Bounds { left: u16, right: u16, top: u16, bottom: u16 }

// A pool holds the reached pixels from `first` up to the next pool's first.
pub data Pool { level: Sample, first: Size, bounds: Bounds }

pub inline fn Bounds.width(self) -> Int { max(Int(@right) - @left, Int(@bottom) - @top) + 1 }

inline fn Bounds.union(self, other: Bounds) -> Bounds {
  Bounds {
    left: min(@left, other.left),
    right: max(@right, other.right),
    top: min(@top, other.top),
    bottom: max(@bottom, other.bottom),
  }
}

// Makes one pool of a pixel and all the pools that are no nearer, and returns it. `first` is where
// the pixel is about to be added, if it hasn't been reached before.
pub inline fn join(edit pools: List<Pool>, spill: Spill, reached: [Pixel]) -> Pool {
  proved require are_nested(pools, reached)
  claim is_joined(old pools, spill, reached, pools), result == pools[pools.size - 1]

  (x, y) = (spill.pixel.x, spill.pixel.y)
  var first: Size = reached.size, bounds = Bounds { left: x, right: x, top: y, bottom: y }
  spec before = pools
  while pools.last() is some(inner) and inner.level >= spill.level {
    invariant first == start_of(before, pools.size, reached.size) and first <= reached.size
    invariant is_bounds(bounds, reached[first..] + [spill.pixel])

    (first, bounds) = (inner.first, bounds.union(inner.bounds))
    pools.pop()
  }

  pool = Pool { level: spill.level, first, bounds }
  pools.push(pool)
  pool
}

// Where a pool's pixels start, which is where those of the one before it end.
pub spec fn start_of(pools: [Pool], index: Int, reached_count: Int) -> Int {
  if 0 <= index < pools.size { pools[index].first } else { reached_count }
}

pub spec fn is_bounds(bounds: Bounds, pixels: [Pixel]) -> Bool {
  opaque
  every pixel in pixels {
    bounds.left <= pixel.x <= bounds.right and bounds.top <= pixel.y <= bounds.bottom
  }
    and any pixel in pixels { pixel.x == bounds.left }
    and any pixel in pixels { pixel.x == bounds.right }
    and any pixel in pixels { pixel.y == bounds.top }
    and any pixel in pixels { pixel.y == bounds.bottom }
}

// The pools share out the reached pixels in order, and each is farther than the last.
pub spec fn are_nested(pools: [Pool], reached: [Pixel]) -> Bool {
  start_of(pools, 0, reached.size) == 0 and every j in 0..pools.size {
    end = start_of(pools, j + 1, reached.size)
    pools[j].first <= end <= reached.size
      and is_bounds(pools[j].bounds, reached[pools[j].first..end])
      and every i in 0..j {
        pools[i].level < pools[j].level and pools[i].first <= pools[j].first
      }
  }
}

// Each reached pixel is at its pool's level.
pub spec fn are_level(measured: Image, trail: [Pixel], pools: [Pool], reached: [Pixel]) -> Bool {
  opaque
  every j in 0..pools.size {
    every k in 0..reached.size {
      level = level_of(measured, trail, reached[k])
      (k >= pools[j].first) == (level >= pools[j].level)
        and (k >= start_of(pools, j + 1, reached.size) or level <= pools[j].level)
    }
  }
}

// What `join` does.
pub spec fn is_joined(before: [Pool], spill: Spill, reached: [Pixel], after: [Pool]) -> Bool {
  kept = after.size - 1
  0 <= kept <= before.size
    and every j in 0..kept { after[j] == before[j] and before[j].level < spill.level }
    and every j in kept..before.size { before[j].level >= spill.level }
    and after[kept].level == spill.level
    and after[kept].first == start_of(before, kept, reached.size)
    and after[kept].first <= reached.size
    and is_bounds(after[kept].bounds, reached[after[kept].first..] + [spill.pixel])
}

// The pools follow a step of the flood.
pub proof fn follow_step(
  measured: Image,
  trail: [Pixel],
  before: [Pool],
  reached: [Pixel],
  next: Spill,
  after: [Pool],
  grown: [Pixel],
) {
  spec longer = trail + [next.pixel]

  require are_nested(before, reached), are_level(measured, trail, before, reached)
  require is_joined(before, next, reached, after)
  require every pixel: Pixel {
    reached.has(pixel) == (level_of(measured, trail, pixel) >= 0)
  }

  require grown == if reached.has(next.pixel) { reached } else { reached + [next.pixel] }
  require level_of(measured, longer, next.pixel) == measured.sample_at(next.pixel) == next.level

  claim are_nested(after, grown), are_level(measured, longer, after, grown)
  claim every pixel: Pixel { grown.has(pixel) == (level_of(measured, longer, pixel) >= 0) }
}
