// Grids as ESRI ASCII text: a header of names and numbers, and then the rows from north to south.
import io
import ./byte_order_mark
import ./grid { CellCount, Grid, Lattice }

const usual_no_data = -9999

// A value beyond this stands for no data, even if the header spells that with other digits.
const max_elevation = 1e9

// This much text is handled at a time.
const piece_bytes = 1 << 18

// A grid as it's written. Its southwest corner is in decimals, since an exact one may have more
// digits than a double holds.
pub data Printout {
  west: Text,
  south: Text,
  cell_size: F64,
  columns: CellCount,
  elevations: List<F64>,
} where elevations.size % columns == 0

pub fn Printout.of(take ground: Grid) -> Printout {
  Grid { lattice, elevations } = take ground
  Printout {
    west: plain(lattice.west),
    south: plain(lattice.south),
    cell_size: lattice.cell_size,
    columns: lattice.columns,
    elevations,
  }
}

pub fn write<E>(ground: Printout, add: fn([u8]) fails E) {
  var text = "ncols {ground.columns}\nnrows {ground.elevations.size / ground.columns}\n"
  text.add("xllcorner {ground.west}\nyllcorner {ground.south}\n")
  text.add("cellsize {plain(ground.cell_size)}\nNODATA_value {usual_no_data}\n")
  for row in ground.elevations.chunks(ground.columns) {
    for column, elevation in row {
      if elevation == grid.unknown {
        text.add_int(usual_no_data)
      } else {
        text.add(fixed(elevation))
      }

      text.push(if column + 1 < row.size { ' ' } else { '\n' })
      if text.size >= piece_bytes {
        add(text)
        text.clear()
      }
    }
  }

  add(text)
}

fn plain(number: F64) -> Text {
  if number == 0.0 { "0" } else { number.without_exponent() }
}

fn fixed(elevation: F64) -> Text {
  text = elevation.to_fixed(3)
  if text == "-0.000" { "0.000" } else { text }
}

pub table Problem | message: LogLine {
  bad_header      | "it isn't an ESRI ASCII grid, or its header is damaged"
  too_large       | "it has over 100 million cells"
  bad_value       | "it has a value that isn't a number"
  too_few         | "it has fewer values than its header counts"
  too_many        | "it has more values than its header counts"
}

type Name = ncols | nrows | xllcorner | xllcenter | yllcorner | yllcenter | cellsize | nodata_value

// Takes a grid's words one at a time. In the header, a `name` is waiting for its number.
type Parser =
  | header(numbers: Map<Name, F64>, name: Name?)
  | values(lattice: Lattice, no_data: F64, elevations: List<F64>)

const white_space = ascii_set(" \t\n\r\u{b}\u{c}")

// No ground is over a billion metres up or down.
spec fn are_possible(elevations: [F64]) -> Bool {
  every elevation in elevations { elevation == grid.unknown or -1e9 <= elevation <= 1e9 }
}

spec fn Parser.has_possible_values(self) -> Bool {
  if self is :values(_, _, elevations) { are_possible(elevations) } else { true }
}

pub fn read_file(path: Path) -> Grid {
  claim if succeeds { are_possible(result.elevations) }

  var reader = io.reader(path), parser = Parser.new()
  byte_order_mark.skip(edit reader)
  while reader.fill(piece_bytes) > 0 {
    size = whole_words_size(reader.buffered().first_items(piece_bytes))
    parser.add(reader.buffered()[..size])
    reader.skip(size)
  }

  parser.finish()
}

// `bytes` is a full piece, or else the end of the text.
fn whole_words_size(bytes: [u8]) -> Int {
  if bytes.size < piece_bytes { return bytes.size }
  1 + (bytes.find_last_where(byte => white_space.has(byte)) else fail Problem.bad_value)
}

fn Parser.new() -> Parser { :header(Map(), none) }

fn Parser.add(edit self, text: [u8]) {
  proved require @has_possible_values()
  claim @has_possible_values()

  var start = text.skip(0, white_space)
  while start < text.size {
    end = start + text[start..].find_in_or_end(white_space)
    @add_word(text[start..end])
    start = text.skip(end, white_space)
  }
}

fn Parser.add_word(edit self, word: [u8]) {
  if edit self is :header(numbers, name) {
    if name.take() is some(waiting) {
      if numbers.has(waiting) { fail Problem.bad_header }
      numbers[waiting] = number_in(word) else fail Problem.bad_header
      return
    }

    name = Name.from_name(word.lower_ascii().utf8_lossy())
    if name is not none { return }
    self = :values(lattice_of(numbers), numbers.get(:nodata_value) else F64(usual_no_data), [])
  }

  if edit self is :values(lattice, no_data, elevations) {
    elevation = elevation_in(word, no_data) else fail Problem.bad_value
    if elevations.size == lattice.size() { fail Problem.too_many }
    elevations.push(elevation)
  }
}

fn Parser.finish(take self) -> Grid {
  match take self {
    :header(numbers, _) => {
      _ = lattice_of(numbers)
      fail Problem.too_few
    }
    :values(lattice, _, elevations) => {
      if elevations.size != lattice.size() { fail Problem.too_few }
      Grid { lattice, elevations }
    }
  }
}

// GDAL writes `nan` if that's what stood for no data in the raster.
fn number_in(word: [u8]) -> F64? {
  word.to_float() else if word.to_inf_or_nan()?.is_nan() == true { F64.nan() } else { none }
}

fn elevation_in(word: [u8], no_data: F64) -> F64? {
  number = try number_in(word)
  if number == no_data or number.is_nan() and no_data.is_nan() { return grid.unknown }
  if not number.is_finite() { return none }
  if number.abs() > max_elevation { grid.unknown } else { number }
}

fn lattice_of(header: Map<Name, F64>) -> Lattice {
  cell_size = header.get(:cellsize) else fail Problem.bad_header
  if not cell_size > 0.0 { fail Problem.bad_header }
  west = side_of(header.get(:xllcorner), header.get(:xllcenter), cell_size)
  south = side_of(header.get(:yllcorner), header.get(:yllcenter), cell_size)
  (columns, rows) = (count_of(header.get(:ncols)), count_of(header.get(:nrows)))
  Lattice.new(west, south, cell_size, columns, rows) else fail Problem.too_large
}

fn side_of(corner: F64?, center: F64?, cell_size: F64) -> F64 {
  side = match (corner, center) {
    (some(given), none) => given
    (none, some(given)) => given - cell_size / 2.0
    else => fail Problem.bad_header
  }

  if side.is_finite() { side } else { fail Problem.bad_header }
}

fn count_of(number: F64?) -> F64 {
  if number is some(count) and count >= 1.0 and count == count.floor() { return count }
  fail Problem.bad_header
}
