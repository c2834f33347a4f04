// Makes a grid from the lowest point in each cell, as the scans stream past.
//
// The cores share one grid, since it may be too large for each to have its own. A core collects a
// batch of points, and only takes the grid's lock when that's full.
import ./grid { Grid, Lattice }
import ./points { Points }

pub const ground_class = 2
const low_noise_class = 7
const high_noise_class = 18

pub inline fn is_noise(class: u8) -> Bool { class == low_noise_class or class == high_noise_class }

// A point that's in a cell, and isn't noise.
pub data Candidate { z: F64, cell: u32, is_ground: Bool }

pub port Floor {
  add(candidates: [Candidate])
  remove() -> List<F64>
}

// Once it `has_ground`, only the points that are classed as ground count.
pub locked type Levels { cells: List<F64>, has_ground: Bool = false }

pub fn Levels.new(lattice: Lattice) -> Levels {
  Levels { cells: List.filled(lattice.size(), grid.unknown) }
}

pub Levels is Floor {
  fn add(edit self, candidates: [Candidate]) {
    @has_ground = keep_lowest(edit @cells, @has_ground, candidates)
  }

  fn remove(edit self) -> List<F64> { @cells.take() }
}

// Leaves each cell with the lowest point that counts. Returns whether any so far has been ground.
pub fn keep_lowest(edit cells: [F64], had_ground: Bool, candidates: [Candidate]) -> Bool {
  claim result == (had_ground or any point in candidates { point.is_ground })
  claim cells.size == old cells.size
  claim every cell in 0..cells.size {
    before = if result == had_ground { (old cells)[cell] } else { grid.unknown }
    is_lowest(cells[cell], cell, before, result, candidates)
  }

  has_ground = had_ground or candidates.any(point => point.is_ground)
  if has_ground != had_ground { cells.fill(grid.unknown) }
  for point in candidates {
    if point.is_ground == has_ground and point.z < cells[point.cell] { cells[point.cell] = point.z }
  }

  has_ground
}

// Whether `z` is the lowest of what the cell held before and the points in it that count. That's
// only asked if the cell held a number.
spec fn is_lowest(z: F64, cell: Int, before: F64, has_ground: Bool, points: [Candidate]) -> Bool {
  before.is_nan()
    or z <= before
      and every point in points {
        if point.cell == cell and point.is_ground == has_ground { not point.z < z }
      }
      and (z == before or any point in points {
        point.cell == cell and point.is_ground == has_ground and point.z == z
      })
}

// The same points leave the same grid, in any order and however they're split into two batches.
pub fn order_is_ignored(
  start: [F64],
  had_ground: Bool,
  all: [Candidate],
  first: [Candidate],
  second: [Candidate],
) -> Bool {
  proved require every z in start { not z.is_nan() }
  proved require every point in all { first.has(point) or second.has(point) }
  proved require every point in first { all.has(point) }
  proved require every point in second { all.has(point) }
  claim result

  var at_once = copy start, in_batches = copy start
  has_ground = keep_lowest(edit at_once, had_ground, all)
  halfway = keep_lowest(edit in_batches, had_ground, first)
  keep_lowest(edit in_batches, halfway, second) == has_ground and at_once == in_batches
}

pub const batch_size = 1 << 13

// The points that one core has yet to add to the floor.
pub type Batch { lattice: Lattice, candidates: List<Candidate> = [] }

pub fn Batch.new(lattice: Lattice) -> Batch { Batch { lattice } }

pub fn Batch.add(edit self, points: Points) {
  for i in 0..points.count {
    class = points.classes[i]
    if is_noise(class) { continue }
    cell = @lattice.cell_at(points.xs[i], points.ys[i]) else continue
    @candidates.push(Candidate {
      z: points.zs[i],
      cell: u32(cell),
      is_ground: class == ground_class,
    })
  }

  if @candidates.size >= batch_size {
    Floor.add(@candidates)
    @candidates.clear()
  }
}

pub fn finish(batches: [Batch], lattice: Lattice) -> Grid {
  for batch in batches { Floor.add(batch.candidates) }
  Grid { lattice, elevations: Floor.remove() }
}
