// What the two ways to make a grid share: which points count, and that a cell keeps the lowest.
//
// `cornered` knows its cells from the start, while `covering` has to find them as it reads. In
// both, the cores share one port of `Cells`, since a grid may be too large for each to have its
// own. A core collects a `Batch` of candidates, and only takes the cells' lock when that's full.
import ./grid
import ./points { Points }

const ground_class = 2
const low_noise_class = 7
const high_noise_class = 18

pub const batch_size = 1 << 13

// A point that may be the lowest in its cell. `Cell` is the way that cells are told apart.
pub data Candidate<Cell> { z: F64, cell: Cell, is_ground: Bool }

// Passes on each point that isn't noise: its x, y and z, and whether it's classed as ground.
pub inline fn each_candidate(points: Points, use: fn(F64, F64, F64, Bool)) {
  for i in 0..points.count {
    class = points.classes[i]
    if class == low_noise_class or class == high_noise_class { continue }
    use(points.xs[i], points.ys[i], points.zs[i], class == ground_class)
  }
}

// Leaves each cell with the lowest point that counts. Returns whether any so far has been ground.
pub fn keep_lowest(edit cells: [F64], had_ground: Bool, candidates: [Candidate<u32>]) -> Bool {
  claim result == (had_ground or any point in candidates { point.is_ground })
  claim cells.size == old cells.size
  claim every cell in 0..cells.size {
    before = if result == had_ground { (old cells)[cell] } else { grid.unknown }
    is_lowest(cells[cell], cell, before, result, candidates)
  }

  has_ground = had_ground or candidates.any(point => point.is_ground)
  if has_ground != had_ground { cells.fill(grid.unknown) }
  for point in candidates {
    if point.is_ground == has_ground and point.z < cells[point.cell] { cells[point.cell] = point.z }
  }

  has_ground
}

// Whether `z` is the lowest of what the cell held before and the points in it that count. That's
// only asked if the cell held a number.
spec fn is_lowest(
  z: F64,
  cell: Int,
  before: F64,
  has_ground: Bool,
  points: [Candidate<u32>],
) -> Bool {
  before.is_nan()
    or z <= before
      and every point in points {
        if point.cell == cell and point.is_ground == has_ground { not point.z < z }
      }
      and (z == before or any point in points {
        point.cell == cell and point.is_ground == has_ground and point.z == z
      })
}

// The same points leave the same grid, in any order and however they're split into two batches.
pub fn order_is_ignored(
  start: [F64],
  had_ground: Bool,
  all: [Candidate<u32>],
  first: [Candidate<u32>],
  second: [Candidate<u32>],
) -> Bool {
  proved require every z in start { not z.is_nan() }
  proved require every point in all { first.has(point) or second.has(point) }
  proved require every point in first { all.has(point) }
  proved require every point in second { all.has(point) }
  claim result

  var at_once = copy start, in_batches = copy start
  has_ground = keep_lowest(edit at_once, had_ground, all)
  halfway = keep_lowest(edit in_batches, had_ground, first)
  keep_lowest(edit in_batches, halfway, second) == has_ground and at_once == in_batches
}
