// The lowest point in each cell of a grid that grows, since its sides aren't known yet.
import ./grid { max_cells }
import ./lowest { Candidate, keep_lowest }

// The numbers that a ruler gives a cell.
pub data Address { column: Int, row: Int }

// The columns from `west` up to `east`, in the rows from `south` up to `north`.
pub data Rectangle { west: Int, east: Int, south: Int, north: Int }

// The `cells` are those of the `room`, in a grid's order. Every candidate so far has been in the
// part that's `used`. If that's too large for a grid, they're no longer kept.
pub type Sheet { cells: List<F64>, room: Rectangle, used: Rectangle, has_ground: Bool }

const nowhere = Rectangle { west: 0, east: 0, south: 0, north: 0 }

pub fn Sheet.new() -> Sheet {
  Sheet { cells: [], room: nowhere, used: nowhere, has_ground: false }
}

pub fn Sheet.add(edit self, candidates: [Candidate<Address>]) {
  if candidates.is_empty() { return }
  @used = @used.union(Rectangle.around(candidates))
  if not @used.fits_a_grid() { return }
  if not @room.holds(@used) { @widen(@room.stretched_past(@used)) }

  room = @room
  numbered = candidates.map(point => Candidate {
    z: point.z,
    cell: u32(room.number(point.cell.column, point.cell.row)),
    is_ground: point.is_ground,
  })

  @has_ground = keep_lowest(edit @cells, @has_ground, numbered)
}

// The cells of a grid that holds every candidate.
pub fn Sheet.cut(take self, wanted: Rectangle) -> List<F64> {
  require wanted.fits_a_grid(), wanted.holds(@used)

  @widen(@room.union(wanted))
  for row in reverse wanted.south..wanted.north {
    @cells.copy_items(
      @room.number(wanted.west, row),
      wanted.number(wanted.west, row),
      wanted.columns(),
    )
  }

  @cells.truncate(wanted.size())
  take @cells
}

// The rows move within the list, since a second one would double the memory. Each moves toward the
// end, so the last goes first.
fn Sheet.widen(edit self, wider: Rectangle) {
  require wider.holds(@room)

  @cells.grow_to(wider.size(), grid.unknown)
  columns = @room.columns()
  for row in @room.south..@room.north {
    (from, to) = (@room.number(@room.west, row), wider.number(@room.west, row))
    if from == to { break }  // Those before it stay where they are too.
    @cells.copy_items(from, to, columns)
    @cells[from..min(from + columns, to)].fill(grid.unknown)
  }

  @room = wider
}

fn Rectangle.around(candidates: [Candidate<Address>]) -> Rectangle {
  require not candidates.is_empty()

  var west = candidates[0].cell.column, east = west, south = candidates[0].cell.row, north = south
  for point in candidates {
    cell = point.cell
    (west, east) = (min(west, cell.column), max(east, cell.column))
    (south, north) = (min(south, cell.row), max(north, cell.row))
  }

  Rectangle { west, east: east + 1, south, north: north + 1 }
}

// Each side that has to move goes an eighth farther. So the cells are seldom moved, even if a scan
// sweeps across its plot, and there are at most 25 for each 16 that are used.
fn Rectangle.stretched_past(self, used: Rectangle) -> Rectangle {
  if self == nowhere { return used }
  (across, up) = (used.columns() / 8, used.rows() / 8)
  Rectangle {
    west: if used.west < @west { used.west - across } else { @west },
    east: if used.east > @east { used.east + across } else { @east },
    south: if used.south < @south { used.south - up } else { @south },
    north: if used.north > @north { used.north + up } else { @north },
  }
}

fn Rectangle.union(self, other: Rectangle) -> Rectangle {
  if self == nowhere { return other }
  Rectangle {
    west: min(@west, other.west),
    east: max(@east, other.east),
    south: min(@south, other.south),
    north: max(@north, other.north),
  }
}

fn Rectangle.holds(self, other: Rectangle) -> Bool {
  other == nowhere
    or @west <= other.west
      and other.east <= @east
      and @south <= other.south
      and other.north <= @north
}

fn Rectangle.fits_a_grid(self) -> Bool { i128(@columns()) * @rows() <= max_cells }

inline fn Rectangle.columns(self) -> Int { @east - @west }

inline fn Rectangle.rows(self) -> Int { @north - @south }

fn Rectangle.size(self) -> Int { @columns() * @rows() }

inline fn Rectangle.number(self, column: Int, row: Int) -> Int {
  (@north - 1 - row) * @columns() + column - @west
}
