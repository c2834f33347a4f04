import random

// Looks through all of the candidates for each cell.
fn plain_cells(candidates: [Candidate<Address>], wanted: Rectangle) -> List<F64> {
  has_ground = candidates.any(point => point.is_ground)
  var cells = List<F64>()
  for row in reverse wanted.south..wanted.north {
    for column in wanted.west..wanted.east {
      inside = candidates.filter(
        point => point.cell == Address { column, row } and point.is_ground == has_ground
      )
      cells.push(inside.min_by(point => point.z)?.z else grid.unknown)
    }
  }

  cells
}

test "each cell keeps its lowest point, whichever way the sheet grows" (seed: u64) {
  var rng = random.new(seed), candidates = List<Candidate<Address>>()
  (west, south) = (rng.below(60) - 40, [0, -7, 1 << 52][rng.below(3)])
  wanted = Rectangle {
    west,
    east: west + 1 + rng.below(30),
    south,
    north: south + 1 + rng.below(30),
  }

  ground_odds = [1, 10, 1000][rng.below(3)]
  for _ in 0..rng.below(40) {
    candidates.push(Candidate {
      cell: Address {
        column: west + rng.below(wanted.columns()),
        row: south + rng.below(wanted.rows()),
      },
      z: rng.float() - 0.5,
      is_ground: rng.below(ground_odds) == 0,
    })
  }

  var sheet = Sheet.new()
  for batch in candidates.chunks(1 + rng.below(4)) {
    sheet.add(batch)
    expect 16 * sheet.cells.size <= 25 * sheet.used.size()
  }

  expect sheet.cut(wanted) == plain_cells(candidates, wanted)
}

fn point_in(column: Int, row: Int) -> Candidate<Address> {
  Candidate { z: 0.0, cell: Address { column, row }, is_ground: false }
}

test "a sweep across a plot seldom moves the cells" {
  (east, north) = each((1, 0), (-1, 0), (0, 1), (0, -1))
  var sheet = Sheet.new(), sizes = Set<Int>()
  for step in 0..10_000 {
    sheet.add([point_in(step * east, step * north)])
    sizes.add(sheet.cells.size)
  }

  expect sizes.size < 100
}

test "a sheet takes no memory for candidates that no grid could hold" {
  var sheet = Sheet.new()
  for far in [0, each(10_000, -(1 << 53)), 1] { sheet.add([point_in(far, far)]) }

  expect sheet.cells.size == 1
}
