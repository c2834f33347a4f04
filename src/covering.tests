import random
import vectors { vec3 }
import ./blocks { Classed, classed_block_of }
import ./cornered
import ./grid { Lattice }
import ./points { block_size }

// Shares the points between two cores at random.
fn covering_grid(scan: [Classed], ruler: Ruler, edit rng: random.Rng) -> Printout {
  var batches = List.filled(2, Batch.new(ruler))
  with Cells = SharedCells.new() {
    for block in scan.chunks(block_size - rng.below(block_size)) {
      batches[rng.below(2)].add(classed_block_of(block))
    }

    finish(batches, ruler)
  }
}

fn cornered_grid(scan: [Classed], lattice: Lattice) -> Printout {
  var batch = cornered.Batch.new(lattice)
  with cornered.Cells = cornered.SharedCells.new(lattice) {
    for block in scan.chunks(block_size) { batch.add(classed_block_of(block)) }
    cornered.finish([batch], lattice)
  }
}

// Where the cells are for someone who reads the printed corner.
fn lattice_of(made: Printout) -> Lattice {
  Lattice {
    west: made.west.to_float() else panic("it's a number"),
    south: made.south.to_float() else panic("it's a number"),
    cell_size: made.cell_size,
    columns: made.columns,
    rows: made.elevations.size / made.columns,
  }
}

// Most are on a line, or about a micrometre short of one.
fn awkward(first: Int, ruler: Ruler, edit rng: random.Rng) -> F64 {
  line = ruler.decimals(first + rng.below(5)).to_float() else panic("it's a number")
  (nearly, anywhere) = (1e-6 + (rng.float() - 0.5) * 1e-10, rng.float() * ruler.cell_size)
  line - [0.0, 1e-6, 1e-6, 0.9e-6, 1.1e-6, nearly, anywhere][rng.below(7)]
}

test "a covering grid just holds every point, and is what its corners would give" (seed: u64) {
  var rng = random.new(seed), scan = List<Classed>()
  ruler = Ruler { cell_size: [1.0, 0.1, 0.3, 25.0, 1.0 / 3.0, 1e-6][rng.below(6)] }
  (west, south) = (rng.below(10.pow(rng.below(8))) - 4, -rng.below(10.pow(rng.below(8))))
  for _ in 0..[1, 2, 5, 20, 60, 3 * batch_size][rng.below(5) + Int(rng.below(30) == 0)] {
    (x, y) = (awkward(west, ruler, edit rng), awkward(south, ruler, edit rng))
    scan.push(Classed { position: vec3(x, y, rng.float()), class: u8([0, 5, 7, 18][rng.below(4)]) })
  }

  for _ in 0..rng.below(3) { scan[rng.below(scan.size)].class = 2 }
  made = covering_grid(scan, ruler, edit rng)
  lattice = lattice_of(made)
  expect lattice.cell_size == ruler.cell_size
  expect made.elevations == cornered_grid(scan, lattice).elevations

  expect holds(lattice, scan)
  if lattice.columns > 1 {
    expect not holds(Lattice { ..lattice, columns: lattice.columns - 1 }, scan)
  }

  if lattice.rows > 1 {
    expect not holds(Lattice { ..lattice, rows: lattice.rows - 1 }, scan)
  }

  expect not holds(Lattice { ..lattice, west: next_line(lattice.west, ruler) }, scan)
  expect not holds(Lattice { ..lattice, south: next_line(lattice.south, ruler) }, scan)
}

fn holds(lattice: Lattice, scan: [Classed]) -> Bool {
  scan.all(point => lattice.cell_at(point.position.x, point.position.y) is not none)
}

fn next_line(side: F64, ruler: Ruler) -> F64 {
  line = (side / ruler.cell_size).round().to_int_clamped()
  ruler.decimals(line + 1).to_float() else panic("it's a number")
}

test "points that are unsettled along the same side of a cell are held as one" {
  var batch = Batch.new(Ruler { cell_size: 1.0 })
  scan =
    List.filled_by(200, i => Classed { position: vec3(0.999999, F64(i) / 200.0, 0.0), class: 0 })
  with Cells = SharedCells.new() {
    batch.add(classed_block_of(scan))
    Cells.add(batch.candidates, batch.unsettled)
    expect Cells.remove().1.size == 1
  }
}
