// Makes a grid from the lowest point in each cell, as the scans stream past.
//
// The cores share one grid, since it may be too large for each to have its own. A core collects a
// batch of points, and only takes the grid's lock when that's full.
import ./grid { Grid, Lattice }
import ./points { Points }

const ground_class = 2
const low_noise_class = 7
const high_noise_class = 18

// A point that's in a cell, and isn't noise.
pub data Candidate { z: F64, cell: u32, is_ground: Bool }

pub port Floor {
  add(candidates: [Candidate])
  remove() -> List<F64>
}

// Once it `has_ground`, only the points that are classed as ground count.
pub locked type Levels { cells: List<F64>, has_ground: Bool = false }

pub fn Levels.new(lattice: Lattice) -> Levels {
  Levels { cells: List.filled(lattice.size(), grid.unknown) }
}

pub Levels is Floor {
  fn add(edit self, candidates: [Candidate]) {
    @has_ground = keep_lowest(edit @cells, @has_ground, candidates)
  }

  fn remove(edit self) -> List<F64> { @cells.take() }
}

// Leaves each cell with the lowest point that counts. Returns whether any so far has been ground.
fn keep_lowest(edit cells: [F64], had_ground: Bool, candidates: [Candidate]) -> Bool {
  has_ground = had_ground or candidates.any(point => point.is_ground)
  if has_ground != had_ground { cells.fill(grid.unknown) }
  for point in candidates {
    if point.is_ground == has_ground and point.z < cells[point.cell] { cells[point.cell] = point.z }
  }

  has_ground
}

const batch_size = 1 << 13

// The points that one core has yet to add to the floor.
pub type Batch { lattice: Lattice, candidates: List<Candidate> = [] }

pub fn Batch.new(lattice: Lattice) -> Batch { Batch { lattice } }

pub fn Batch.add(edit self, points: Points) {
  for i in 0..points.count {
    class = points.classes[i]
    if class == low_noise_class or class == high_noise_class { continue }
    cell = @lattice.cell_at(points.xs[i], points.ys[i]) else continue
    @candidates.push(Candidate {
      z: points.zs[i],
      cell: u32(cell),
      is_ground: class == ground_class,
    })
  }

  if @candidates.size >= batch_size {
    Floor.add(@candidates)
    @candidates.clear()
  }
}

pub fn finish(batches: [Batch], lattice: Lattice) -> Grid {
  for batch in batches { Floor.add(batch.candidates) }
  Grid { lattice, elevations: Floor.remove() }
}
