import random
import vectors { vec3 }
import ./blocks { Classed, classed_block_of }
import ./points { block_size }

// The lowest z in each of a row of three cells. If any point in the row is ground (class 2), only
// those count. Otherwise all count but noise (classes 7 and 18).
fn plain_grid(scan: [Classed]) -> List<F64?> {
  inside = scan.filter(point => 0.0 <= point.position.x < 3.0)
  ground = inside.filter(point => point.class == 2)
  counted = if ground.is_empty() {
    inside.filter(point => point.class is not 7 | 18)
  } else {
    ground
  }

  places = counted.map(point => point.position)
  List.filled_by(3, cell => places.filter(p => p.x.floor() == F64(cell)).min_by(p => p.z)?.z)
}

test "each cell has the lowest point that counts, however the cores share them" (seed: u64) {
  var rng = random.new(seed), scan = List<Classed>()
  for _ in 0..[3, 20, 20, 20, 3 * batch_size][rng.below(5)] {
    class = u8([0, 1, 5, 7, 18][rng.below(5)])
    scan.push(Classed { position: vec3(F64(rng.below(5)) - 0.5, 0.5, rng.float() - 0.5), class })
  }

  for _ in 0..rng.below(4) { scan[rng.below(scan.size)].class = 2 }
  lattice = Lattice { west: 0.0, south: 0.0, cell_size: 1.0, columns: 3, rows: 1 }
  var batches = List.filled(2, Batch.new(lattice))
  made = with Cells = SharedCells.new(lattice) {
    for block in scan.chunks(block_size - rng.below(block_size)) {
      batches[rng.below(2)].add(classed_block_of(block))
    }

    finish(batches, lattice)
  }

  expect made.elevations.map(z => if z == grid.unknown { none } else { some(z) })
    == plain_grid(scan)
}
