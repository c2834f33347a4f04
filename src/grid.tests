import random
import ./centimetres { metres }

test "a point is in the cell that its decimals put it in" (seed: u64) {
  var rng = random.new(seed)
  (west, south) = (rng.below(10.pow(rng.below(11))), -rng.below(10.pow(10)))
  (cell, wide, tall) = (1 + rng.below(12), 1 + rng.below(60), 1 + rng.below(60))
  size = metres(cell)
  lattice = try Lattice.new(
    metres(west),
    metres(south),
    size,
    cells_to_reach(metres(west + wide) - metres(west), size),
    cells_to_reach(metres(south + tall) - metres(south), size),
  )

  (columns, rows) = (wide.ceil_div(cell), tall.ceil_div(cell))
  expect (lattice.columns, lattice.rows) == (columns, rows)
  for _ in 0..100 {
    (east, north) = (rng.below(columns * cell + 2) - 1, rng.below(rows * cell + 2) - 1)
    found = lattice.cell_at(metres(west + east), metres(south + north))
    if 0 <= east < columns * cell and 0 <= north < rows * cell {
      expect found == (rows - 1 - north / cell) * columns + east / cell
    } else {
      expect found is none
    }
  }
}

test "a cell's sides give by a micrometre and no more, however large it is" {
  size = each(0.001, 1.0, 5000.0)
  lattice = try Lattice.new(0.0, 0.0, size, 2.0, 1.0)
  expect [-1.1e-6, -0.9e-6, size - 1.1e-6, size - 0.9e-6].map(x => lattice.cell_at(x, 0.0))
    == [none, 0, 0, 1]
  expect lattice.cell_at(each(1e300, -1e300), 0.0) is none
}

test "a cell that's smaller than a micrometre still holds its corner and its center" {
  lattice = try Lattice.new(0.0, 0.0, 1e-9, cells_to_reach(3e-9, 1e-9), 1.0)
  expect [0.0, 1.5e-9, 2.5e-9, 3e-9].map(x => lattice.cell_at(x, 0.0)) == [0, 1, 2, none]
}

test "a grid has at most 100 million cells" {
  expect Lattice.new(0.0, 0.0, 1.0, 10_000.0, 10_000.0) is not none
  expect Lattice.new(0.0, 0.0, 1.0, 1.0, 1e8) is not none
  expect Lattice.new(0.0, 0.0, 1.0, 10_000.0, each(10_001.0, 1e19, F64.infinity())) is none
}
