// Finds the largest narrow gap around a pixel, by flooding outward from it.
//
// The flood always spreads to the farthest pixel on its rim, so each pool that it fills is a gap.
// It stops once a pool is too wide, and the level that it has then fallen to is the farthest sample
// on the rim of the last narrow one. That settles every pixel that it has reached, and a later
// flood stops when it runs into one, so no pixel is flooded twice.
import ./flooding { Spill }
import ./image { Image, Pixel }
import ./sample { Sample }

type State =
  | dry      // No flood has reached this pixel.
  | on_rim   // This flood touches it.
  | pooled   // This flood has reached it.
  | settled  // An earlier flood has.

// The columns and the rows that a pool spans, including those at both ends.
data Bounds { left: u16, right: u16, top: u16, bottom: u16 }

// A pool holds the reached pixels from `first` up to the next pool's first.
data Pool { level: Sample, first: Size, bounds: Bounds }

// It works on the rows from `top` to `bottom`, and a pool that reaches either is too wide. Where it
// spills into something farther, it starts another pool, so each of `pools` is inside the one
// before.
pub type Flood {
  top: Size,
  bottom: Size,
  max_gap: Int,
  states: List<State>,
  pools: List<Pool> = [],
  reached: List<Pixel> = [],
  rim: Heap<Spill> = Heap(),
}

pub fn Flood.new(measured: Image, top: Size, bottom: Size, max_gap: Int) -> Flood {
  states = List.filled((bottom + 1 - top) * measured.frame.width, State.dry)
  Flood { top, bottom, max_gap, states }
}

// Settles `start` and whatever else it has to, and passes each of those pixels to `report`, with
// the farthest sample on the rim of its largest narrow gap. A pixel that's in none gets its own.
pub fn Flood.settle(edit self, measured: Image, start: Pixel, report: fn(Pixel, Sample)) {
  width = measured.frame.width
  if @states[@index(start, width)] is :settled { return }
  @spread(measured, Spill { level: measured.at(start.x, start.y), pixel: start })

  for spill in @rim.unordered() {
    at = @index(spill.pixel, width)
    if @states[at] is :on_rim { @states[at] = :dry }
  }

  @rim.clear()
  while @pools.pop() is some(pool) {
    for pixel in @reached[pool.first..] {
      @states[@index(pixel, width)] = :settled
      report(pixel, pool.level)
    }

    @reached.truncate(pool.first)
  }
}

// Spreads until the innermost pool is part of a wide gap, which makes those around it so too.
fn Flood.spread(edit self, measured: Image, start: Spill) {
  width = measured.frame.width
  var next = start
  loop {
    (level, pixel) = (next.level, next.pixel)
    pool = @join(next)
    at = @index(pixel, width)
    if @states[at] is :settled { return }
    if @states[at] is not :pooled { @reached.push(pixel) }
    @states[at] = :pooled

    is_enclosed = 0 < pixel.x < width - 1 and @top < pixel.y < @bottom
    if not is_enclosed or pool.width() > @max_gap { return }
    if @look_around(measured, pixel, level) is some(farther) {
      @rim.push(next, is_farther)  // The flood comes back for its other neighbors.
      next = farther
    } else {
      next = @rim.pop(is_farther) else panic("an enclosed pool has a rim")
    }
  }
}

// Makes one pool of a pixel and all the pools that are no nearer, and returns its bounds.
inline fn Flood.join(edit self, spill: Spill) -> Bounds {
  (x, y) = (spill.pixel.x, spill.pixel.y)
  var first: Size = @reached.size, bounds = Bounds { left: x, right: x, top: y, bottom: y }
  while @pools.last() is some(inner) and inner.level >= spill.level {
    (first, bounds) = (inner.first, bounds.union(inner.bounds))
    @pools.pop()
  }

  @pools.push(Pool { level: spill.level, first, bounds })
  bounds
}

// Adds a pixel's neighbors to the rim, but stops at one that's farther, and returns that.
inline fn Flood.look_around(edit self, measured: Image, pixel: Pixel, level: Sample) -> Spill? {
  for y in Int(pixel.y) - 1..=Int(pixel.y) + 1 {
    row = measured.row(y)
    for x in Int(pixel.x) - 1..=Int(pixel.x) + 1 {
      edit state = @states[(y - @top) * row.size + x]
      if state is :on_rim | :pooled { continue }
      spill = Spill { level: row[x], pixel: Pixel { x: u16(x), y: u16(y) } }
      if spill.level > level { return spill }
      if state is :dry { state = :on_rim }
      @rim.push(spill, is_farther)
    }
  }

  none
}

inline fn is_farther(a: Spill, b: Spill) -> Bool { a.level > b.level }

inline fn Flood.index(self, pixel: Pixel, width: Int) -> Int { (pixel.y - @top) * width + pixel.x }

inline fn Bounds.union(self, other: Bounds) -> Bounds {
  Bounds {
    left: min(@left, other.left),
    right: max(@right, other.right),
    top: min(@top, other.top),
    bottom: max(@bottom, other.bottom),
  }
}

inline fn Bounds.width(self) -> Int { max(Int(@right) - @left, Int(@bottom) - @top) + 1 }
