import random
import vectors { vec3 }
import ./blocks { block_of }
import ./grid { Lattice, unknown }

// The ground is a weighted mean of the known cells, and is unknown if the point's own cell is. Each
// center's weight falls from 1 at that center to 0 a cell away.
fn plain_height(ground: Grid, position: Position) -> F64? {
  lattice = ground.lattice
  var total = 0.0, weights = 0.0, is_known = false
  for i, elevation in ground.elevations {
    if elevation == unknown { continue }
    (column, row) = (i % lattice.columns, lattice.rows - 1 - i / lattice.columns)
    east = (position.x - lattice.west) / lattice.cell_size - F64(column) - 0.5
    north = (position.y - lattice.south) / lattice.cell_size - F64(row) - 0.5
    if -0.5 <= east < 0.5 and -0.5 <= north < 0.5 { is_known = true }
    weight = max(1.0 - east.abs(), 0.0) * max(1.0 - north.abs(), 0.0)
    (total, weights) = (total + weight * elevation, weights + weight)
  }

  if is_known { position.z - total / weights } else { none }
}

// A few cells of 2 m, of which some are unknown.
fn any_grid(edit rng: random.Rng) -> Grid {
  (columns, rows) = (1 + rng.below(4), 1 + rng.below(4))
  lattice = Lattice { west: -3.0, south: 5.0, cell_size: 2.0, columns, rows }
  elevations = List.filled_by(lattice.size(), _ => {
    if rng.below(4) == 0 { unknown } else { 100.0 + 4.0 * rng.float() }
  })

  Grid { lattice, elevations }
}

// Points in and around that grid, often on its centers and its lines.
fn any_scan(edit rng: random.Rng) -> List<Position> {
  List.filled_by(
    rng.below(257),
    _ => vec3(
      -4.0 + F64(rng.below(40)) / 4.0,
      4.0 + F64(rng.below(40)) / 4.0,
      98.0 + 10.0 * rng.float(),
    ),
  )
}

test "each point stays where it is, and gets the plain version's height" (seed: u64) {
  var rng = random.new(seed)
  (cells, scan) = (any_grid(edit rng), any_scan(edit rng))
  (drawn, unknown_count) = Ground { grid: cells }.measure(block_of(scan))
  expect drawn.count == scan.size
  expect unknown_count == scan.count(position => plain_height(cells, position) is none)
  for i, position in scan {
    point = drawn.point(i)
    expect point.position == position
    expect match plain_height(cells, position) {
      some(height) => (F64(point.height) - height).abs() < 1e-6
      none => point.height.is_nan()
    }
  }
}

// A hillside of 30% by 10% in survey coordinates, at so many centimetres east, north and above it.
fn on_hill(east: Int, north: Int, above: Int) -> Position {
  vec3(
    F64(71_200_010 + east) / 100.0,
    F64(965_000_030 + north) / 100.0,
    F64(1_234_567 + 3 * east + north + 10 * above) / 1000.0,
  )
}

fn hill() -> Grid {
  corner = on_hill(0, 0, 0)
  Grid {
    lattice: Lattice { west: corner.x, south: corner.y, cell_size: 0.3, columns: 4, rows: 4 },
    elevations: List.filled_by(16, i => on_hill(15 + 30 * (i % 4), 105 - 30 * (i / 4), 0).z),
  }
}

test "points that are equally high on a slope tie exactly" {
  above = each(0, 1, -7, 130)
  scan = List.filled_by(200, i => on_hill(15 + i % 91, 15 + 7 * i % 91, above))
  (drawn, _) = Ground { grid: hill() }.measure(block_of(scan))
  expect drawn.heights[..200].all(height => height.bits() == F32(F64(above) / 100.0).bits())
}

test "a point with known ground has a height, however wild the numbers are" {
  extreme = each(F64.max_value(), -F64.max_value())
  size = each(1e-300, 1.0, 1e300)
  lattice = Lattice { west: 0.0, south: 0.0, cell_size: size, columns: 2, rows: 2 }
  wild = Grid { lattice, elevations: [extreme, each(extreme, -extreme), extreme, extreme] }
  z = each(-1e308, 1e308)
  scan = List.filled_by(18, i => vec3(F64(i) / 10.0 * size, 0.7 * size, z))
  (drawn, unknown_count) = Ground { grid: wild }.measure(block_of(scan))
  expect unknown_count == 0 and not drawn.heights.any(height => height.is_nan())
}

test "a layer and a flattened section have just the points that the plain version has" (
  seed: u64,
  has_layer: Bool,
  is_flat: Bool,
) {
  var rng = random.new(seed)
  (cells, scan) = (any_grid(edit rng), any_scan(edit rng))
  layer: Heights? = if has_layer { Heights { low: -1.0, high: 2.5 } } else { none }
  expected = scan.filter_map(position => {
    height = plain_height(cells, position)
      else return if has_layer or is_flat { none } else { some(position) }
    if has_layer and not -1.0 <= height < 2.5 { return none }
    vec3(position.x, position.y, if is_flat { height } else { position.z })
  })

  (drawn, unknown_count) =
    Ground { grid: cells, layering: Layering { layer, is_flat } }.measure(block_of(scan))
  expect unknown_count == scan.count(position => plain_height(cells, position) is none)
  expect drawn.count == expected.size
  for i, position in expected { expect (drawn.at(i) - position).length() < 1e-9 }
}

fn count_in_layer(scan: [Position], low: F64, high: F64) -> Int {
  layering = Layering { layer: Heights { low, high } }
  Ground { grid: hill(), layering }.measure(block_of(scan)).0.count
}

test "points that are just where two layers meet are all in the upper one" (centimetres: i16) {
  scan = List.filled_by(200, i => on_hill(15 + i % 91, 15 + 7 * i % 91, centimetres))
  line = F64(centimetres) / 100.0
  expect (count_in_layer(scan, -999.0, line), count_in_layer(scan, line, 999.0)) == (0, 200)
  expect count_in_layer(scan, line + 0.9e-6, line + 1.1e-6) == 200
}
