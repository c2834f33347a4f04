// The ground's elevation, in square cells.
import ./points { Position, slack }

pub const max_cells = 100_000_000

pub type CellCount = Int where 1 <= it <= max_cells

// Where a grid's cells are. They're numbered row by row from the northwest, as they're printed.
pub data Lattice { west: F64, south: F64, cell_size: F64, columns: CellCount, rows: CellCount }
  where cell_size > 0.0 and columns * rows <= max_cells

// What a cell holds if its ground is unknown. It's above every point, since those are finite.
pub const unknown = F64.infinity()

pub data Grid { lattice: Lattice, elevations: List<F64> } where elevations.size == lattice.size()

// Returns none if that's too many cells.
pub fn Lattice.new(west: F64, south: F64, cell_size: F64, columns: F64, rows: F64) -> Lattice? {
  require cell_size > 0.0

  (across, up) = (try columns.to_int(1, max_cells), try rows.to_int(1, max_cells))
  if across * up > max_cells { return none }
  Lattice { west, south, cell_size, columns: across, rows: up }
}

// How many cells it takes to reach that far.
pub fn cells_to_reach(length: F64, cell_size: F64) -> F64 {
  max(((length - slack_for(cell_size)) / cell_size).ceil(), 1.0)
}

// However small a cell is, it holds its own center.
pub inline fn slack_for(cell_size: F64) -> F64 { min(slack, cell_size / 4.0) }

// How many cells east or north of a grid's side a coordinate is. The whole part is its own cell.
pub inline fn cells_from(side: F64, coordinate: F64, cell_size: F64) -> F64 {
  (coordinate - side + slack_for(cell_size)) / cell_size
}

pub inline fn Lattice.size(self) -> Int { @columns * @rows }

// The number of the cell that holds a place, if one does.
pub inline fn Lattice.cell_at(self, x: F64, y: F64) -> Int? {
  (column, row) = try @locate(x, y)
  @number(column, row)
}

// Its column and its row, counting from the southwest. A cell includes its west and south sides.
inline fn Lattice.locate(self, x: F64, y: F64) -> (Int, Int)? {
  (across, up) = (cells_from(@west, x, @cell_size), cells_from(@south, y, @cell_size))
  if not (0.0 <= across < F64(@columns) and 0.0 <= up < F64(@rows)) { return none }
  (across.to_int_clamped(0, max_cells), up.to_int_clamped(0, max_cells))
}

inline fn Lattice.number(self, column: Int, row: Int) -> Int {
  (@rows - 1 - row) * @columns + column
}

// Whether a point is in a cell whose ground is known.
pub spec fn Grid.knows(self, position: Position) -> Bool {
  @lattice.cell_at(position.x, position.y) is some(cell)
    and (@elevations.get(cell) else unknown) != unknown
}

// How far a point is above the ground, or none if its ground is unknown. That's interpolated
// between the center of its own cell and those of the three nearest others.
pub inline fn Grid.height_of(self, position: Position) -> F64? {
  claim (result is not none) == @knows(position)

  (column, row) = try @lattice.locate(position.x, position.y)
  own = @elevations[@lattice.number(column, row)]
  if own == unknown { return none }

  (next_column, across) = toward((position.x - @lattice.west) / @lattice.cell_size, column)
  (next_row, up) = toward((position.y - @lattice.south) / @lattice.cell_size, row)
  var mean = Mean {}
  mean.add(own, (1.0 - across) * (1.0 - up))
  mean.add(@at(next_column, row), across * (1.0 - up))
  mean.add(@at(column, next_row), (1.0 - across) * up)
  mean.add(@at(next_column, next_row), across * up)
  position.z - mean.total / mean.weight
}

// For a place in a column or a row, returns the next nearest one, and the weight that it gets.
inline fn toward(place: F64, own: Int) -> (Int, F64) {
  offset = place - (F64(own) + 0.5)
  (if offset < 0.0 { own - 1 } else { own + 1 }, offset.abs())
}

inline fn Grid.at(self, column: Int, row: Int) -> F64 {
  is_inside = 0 <= column < @lattice.columns and 0 <= row < @lattice.rows
  if is_inside { @elevations[@lattice.number(column, row)] } else { unknown }
}

// A weighted mean of the elevations that are known.
type Mean { total: F64 = 0.0, weight: F64 = 0.0 }

inline fn Mean.add(edit self, elevation: F64, weight: F64) {
  if elevation == unknown { return }
  @total += weight * elevation
  @weight += weight
}
