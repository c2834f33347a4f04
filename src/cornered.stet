// Makes a grid whose corners are given. A point's cell is known at once, and a point that's outside
// the grid is left out.
import ./asc { Printout }
import ./grid { Grid, Lattice }
import ./lowest { Candidate, batch_size, each_candidate, keep_lowest }
import ./points { Points }

pub port Cells {
  add(candidates: [Candidate<u32>])
  remove() -> List<F64>
}

// Once it `has_ground`, only the points that are classed as ground count.
pub locked type SharedCells { elevations: List<F64>, has_ground: Bool = false }

pub fn SharedCells.new(lattice: Lattice) -> SharedCells {
  SharedCells { elevations: List.filled(lattice.size(), grid.unknown) }
}

pub SharedCells is Cells {
  fn add(edit self, candidates: [Candidate<u32>]) {
    @has_ground = keep_lowest(edit @elevations, @has_ground, candidates)
  }

  fn remove(edit self) -> List<F64> { @elevations.take() }
}

// The points that one core has yet to add to the cells.
pub type Batch { lattice: Lattice, candidates: List<Candidate<u32>> = [] }

pub fn Batch.new(lattice: Lattice) -> Batch { Batch { lattice } }

pub fn Batch.add(edit self, points: Points) {
  each_candidate(points, (x, y, z, is_ground) => {
    if @lattice.cell_at(x, y) is some(cell) {
      @candidates.push(Candidate { z, cell: u32(cell), is_ground })
    }
  })

  if @candidates.size >= batch_size {
    Cells.add(@candidates)
    @candidates.clear()
  }
}

pub fn finish(batches: [Batch], lattice: Lattice) -> Printout {
  for batch in batches { Cells.add(batch.candidates) }
  Printout.of(Grid { lattice, elevations: Cells.remove() })
}
