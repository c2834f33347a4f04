// The lines at whole multiples of a cell size, and the smallest grid between them that holds a
// scan.
//
// Line 0 is at 0, and each cell has the number of the line on its west or south side.
import ./extent { Range }
import ./grid { Lattice, CellCount, cells_from, max_cells, slack_for }

// No side is farther from 0 than `--from` and `--to` can be.
const max_metres = 1e9

// Beyond this line, a double can't tell one line from the next.
const max_line = 1 << 53

pub table Problem | reason: LogLine {
  too_large       | "the grid would have over 100 million cells"
  too_far         | "the grid would have a corner beyond a billion metres"
  too_fine        | "the cells are too small to tell apart"
}

pub fn Problem.message(self) -> Text { "{@reason}, so change --cell or give --from and --to" }

pub data Ruler { cell_size: F64 } where 0.0 < cell_size <= max_metres

// A grid whose southwest cell has the numbers `first_column` and `first_row`.
pub data Cover { lattice: Lattice, first_column: Int, first_row: Int }

// Which cell a coordinate is in, whatever the grid's corner. If it's about a micrometre short of a
// line, that's up to how the corner rounds, so it's `unsettled` and keeps its own bits.
pub type Place = cell(Int) | unsettled(bits: u64)

pub inline fn Ruler.place(self, coordinate: F64) -> Place {
  // In cells, a grid's side is no farther from the coordinate than `reach` and its distance from 0.
  // So the roundings here and in that grid add up to 2.5 epsilons of the first and 4 of the second.
  (cells, reach) = (
    (coordinate + slack_for(@cell_size)) / @cell_size,
    min(F64(max_cells), max_metres / @cell_size),
  )
  doubt = F64.epsilon() * (3.0 * reach + 5.0 * cells.abs())
  whole = cells.floor()
  if doubt < cells - whole < 1.0 - doubt {
    :cell(whole.to_int() else panic("a double with a fraction is an Int"))
  } else {
    :unsettled(coordinate.bits())
  }
}

// The cell that a place is in, if the grid starts at the line `first`, which is at `side`.
fn Place.settle(self, first: Int, side: F64, cell_size: F64) -> Int {
  match self {
    :cell(number) => number
    :unsettled(bits) => {
      cells = cells_from(side, F64.from_bits(bits), cell_size)
      first + (cells.to_int(0, max_cells) else panic("a cover holds every point"))
    }
  }
}

pub fn Cover.column_of(self, place: Place) -> Int {
  place.settle(@first_column, @lattice.west, @lattice.cell_size)
}

pub fn Cover.row_of(self, place: Place) -> Int {
  place.settle(@first_row, @lattice.south, @lattice.cell_size)
}

// This goes by the same arithmetic as a grid with given corners, or one that's read back to draw
// with. Any other could round a point at the edge the other way.
pub fn Ruler.cover(self, xs: Range, ys: Range) -> Cover {
  // No place in the ranges is outside it.
  claim if succeeds {
    every x: F64, y: F64 {
      if xs.has(x) and ys.has(y) { result.lattice.cell_at(x, y) is not none }
    }
  }

  // It starts on a line. From the next one, it would leave out the least coordinate, and with one
  // column or row fewer, it would leave out the greatest.
  claim if succeeds {
    made = result.lattice
    made.cell_size == @cell_size
      and @is_tight(xs, result.first_column, made.west, made.columns)
      and @is_tight(ys, result.first_row, made.south, made.rows)
  }

  (first_column, west, columns) = @cells_over(xs)
  (first_row, south, rows) = @cells_over(ys)
  if columns * rows > max_cells { fail Problem.too_large }
  lattice = Lattice { west, south, cell_size: @cell_size, columns, rows }
  Cover { lattice, first_column, first_row }
}

// Along one axis, returns the first line, where it is, and how many cells there are.
fn Ruler.cells_over(self, range: Range) -> (Int, F64, CellCount) {
  require range.low <= range.high

  claim if succeeds { @is_tight(range, result.0, result.1, result.2) }
  claim if succeeds {
    every x: F64 {
      if range.has(x) { 0.0 <= cells_from(result.1, x, @cell_size) < F64(result.2) }
    }
  }

  if max(-range.low, range.high) > 2.0 * max_metres { fail Problem.too_far }
  first = @last_line_before(range.low)
  side = @metres(first)
  last =
    cells_from(side, range.high, @cell_size).to_int(0, max_cells - 1) else fail Problem.too_large
  if max(-side, @metres(first + last + 1)) > max_metres { fail Problem.too_far }

  prove every x: F64 {
    if range.has(x) { 0.0 <= cells_from(side, x, @cell_size) < F64(last + 1) }
  } by {
    cells_keep_order(side, range.low, x, @cell_size)
    cells_keep_order(side, x, range.high, @cell_size)
  }

  (first, side, last + 1)
}

// However it rounds, a greater coordinate is never in an earlier cell.
proof fn cells_keep_order(side: F64, low: F64, high: F64, cell_size: F64) {
  claim if side.is_finite() and 0.0 < cell_size <= max_metres and low <= high {
    cells_from(side, low, cell_size) <= cells_from(side, high, cell_size)
  }
}

spec fn Ruler.is_tight(self, range: Range, first: Int, side: F64, count: Int) -> Bool {
  side == @metres(first)
    and not cells_from(@metres(first + 1), range.low, @cell_size) >= 0.0
    and cells_from(side, range.high, @cell_size) >= F64(count - 1)
}

// The last line at which a grid can start without leaving the coordinate out.
fn Ruler.last_line_before(self, coordinate: F64) -> Int {
  claim if succeeds {
    cells_from(@metres(result), coordinate, @cell_size) >= 0.0
      and not cells_from(@metres(result + 1), coordinate, @cell_size) >= 0.0
  }

  if @cell_size < F64.smallest_normal() { fail Problem.too_fine }
  var line = (coordinate / @cell_size).to_int(-max_line, max_line) else fail Problem.too_fine
  while not cells_from(@metres(line), coordinate, @cell_size) >= 0.0 { line -= 1 }
  while cells_from(@metres(line + 1), coordinate, @cell_size) >= 0.0 { line += 1 }
  line
}

// Where a line is, as if its decimals had been typed.
fn Ruler.metres(self, line: Int) -> F64 {
  @decimals(line).to_float() else panic("plain decimals are a number")
}

// Where a line is exactly, with no exponent and no zeros after the last decimal.
pub fn Ruler.decimals(self, line: Int) -> Text {
  if line == 0 { return "0" }
  (digits, exponent) = @cell_size.decimal_digits() else panic("a cell's size is finite")
  var product = (i128(line) * digits).abs(), places = -exponent
  while places > 0 and product % 10 == 0 { (product, places) = (product / 10, places - 1) }

  sign = if line < 0 { "-" } else { "" }
  if places <= 0 { return "{sign}{product}{"0".repeat(-places)}" }
  padded = "{product}".pad_start(places + 1, '0')
  "{sign}{padded[..padded.size - places]}.{padded[padded.size - places..]}"
}
