import random
import vectors { vec3 }
import ./points { block_size }

data Classed { cell: Int, z: F64, class: u8 }

// The ticket's rule, for a row of three cells.
fn plain_grid(scan: [Classed]) -> List<F64?> {
  inside = scan.filter(point => 0 <= point.cell < 3)
  ground = inside.filter(point => point.class == 2)
  counted = if ground.is_empty() {
    inside.filter(point => point.class is not 7 | 18)
  } else {
    ground
  }

  List.filled_by(3, cell => counted.filter(point => point.cell == cell).min_by(point => point.z)?.z)
}

test "each cell has the lowest point that counts, however the cores share them" (seed: u64) {
  var rng = random.new(seed), scan = List<Classed>()
  for _ in 0..[3, 20, 20, 20, 3 * batch_size][rng.below(5)] {
    class = u8([0, 1, 5, 7, 18][rng.below(5)])
    scan.push(Classed { cell: rng.below(5) - 1, z: rng.float() - 0.5, class })
  }

  for _ in 0..rng.below(4) { scan[rng.below(scan.size)].class = 2 }
  lattice = Lattice { west: 0.0, south: 0.0, cell_size: 1.0, columns: 3, rows: 1 }
  var batches = List.filled(2, Batch.new(lattice))
  made = with Floor = Levels.new(lattice) {
    for block in scan.chunks(block_size - rng.below(block_size)) {
      var points = Points {}
      for i, point in block {
        points.push(vec3(F64(point.cell) + 0.5, 0.5, point.z))
        points.classes[i] = point.class
      }

      batches[rng.below(2)].add(points)
    }

    finish(batches, lattice)
  }

  expect made.elevations.map(z => if z == grid.unknown { none } else { some(z) })
    == plain_grid(scan)
}
