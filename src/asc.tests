import random
import system { FakeDisk }

fn written(ground: Grid) -> Text {
  var text = List<u8>()
  write(Printout.of(ground), piece => text.extend(piece))
  text.into_text() else panic("a grid is ASCII")
}

test "the header has plain decimals, and the cells have three places" {
  lattice = Lattice { west: -0.0, south: -9_650_000.25, cell_size: 1e-7, columns: 3, rows: 2 }
  expect written(Grid { lattice, elevations: [1.0, grid.unknown, -2.34567, -0.0004, -0.0, 1e21] })
    == """
      ncols 3
      nrows 2
      xllcorner 0
      yllcorner -9650000.25
      cellsize 0.0000001
      NODATA_value -9999
      1.000 -9999 -2.346
      0.000 0.000 1000000000000000000000.000

      """
}

fn parsed(text: Str) -> Grid {
  var parser = Parser.new()
  parser.add(text)
  parser.finish()
}

test "a written grid reads back" (seed: u64) {
  var rng = random.new(seed)
  lattice = Lattice {
    west: 1e9 * (rng.float() - 0.5),
    south: F64(rng.below(1000)) / 10.0,
    cell_size: 1e-3 + rng.float(),
    columns: 1 + rng.below(5),
    rows: 1 + rng.below(5),
  }

  elevations = List.filled_by(lattice.size(), _ => {
    if rng.below(4) == 0 { grid.unknown } else { F64(rng.below(9_000_000) - 400_000) / 1000.0 }
  })

  expect parsed(written(Grid { lattice, elevations })) == Grid { lattice, elevations }
}

test "a GIS may order, spell and space a grid in its own way" {
  text = "NROWS 2\r\nNCOLS 2\r\nCELLSIZE    2.0\r\nXLLCENTER   1.0\r\nYllCorner\t-3\r\n"
    + "nodata_value -3.4028234663852886e+38\r\n 1.0e2 -3.4028234663852885981E+38\u{b}-9999\u{c} +102"
  expect parsed(text) == Grid {
    lattice: Lattice { west: 0.0, south: -3.0, cell_size: 2.0, columns: 2, rows: 2 },
    elevations: [100.0, grid.unknown, -9999.0, 102.0],
  }
}

const pair = "ncols 2 nrows 1 xllcorner 0 yllcorner 0 cellsize 1"

test "no data is -9999 unless the header says otherwise" {
  rest = each("-9999 5", "-9999.000 5", "NODATA_value 0 -0.0 5", "NODATA_value NaN -nan 5")
  expect parsed("{pair} {rest}").elevations == [grid.unknown, 5.0]
}

test "a value is ground just if it's within a billion metres and isn't the header's" (seed: u64) {
  var rng = random.new(seed)
  no_data = [-9999.0, -3.4028234663852886e38, 1e9, F64.nan()][rng.below(4)]
  size = [
    1e9,
    1e9 + 1e-6,
    1e9 - 1e-6,
    F64.max_value(),
    rng.float() * 10.0.powi(rng.below(40)),
  ][rng.below(5)]
  for value in [size, -size] {
    is_ground = size <= 1e9 and value != no_data
    expect parsed("{pair} NODATA_value {no_data} {value} 5").elevations
      == [if is_ground { value } else { grid.unknown }, 5.0]
  }
}

// What's wrong with a grid of two cells, once `from` has been changed to `to`.
fn problem_with(from: Str, to: Str) -> Problem? {
  _ = parsed("{pair} 7 8".replace(from, to)) catch problem { return problem }
  none
}

test problem_with {
  "ncols 2", "ncols 2.0"                 => none
  "ncols 2", ""                          => :bad_header
  "ncols 2", "ncols"                     => :bad_header
  "ncols 2", "ncols 0"                   => :bad_header
  "ncols 2", "ncols 2.5"                 => :bad_header
  "ncols 2", "ncols nan"                 => :bad_header
  "ncols 2", "ncols 2 NCOLS 2"           => :bad_header
  "2 nrows 1", "-2 nrows -1"             => :bad_header
  "xllcorner 0", ""                      => :bad_header
  "xllcorner 0", "xllcorner nan"         => :bad_header
  "yllcorner", "yllcenter 0.5 yllcorner" => :bad_header
  "cellsize 1", "cellsize 0"             => :bad_header
  "cellsize 1", "cellsize nan"           => :bad_header
  "cellsize 1", "dx 1 dy 1"              => :bad_header
  "nrows 1", "nrows 50000001"            => :too_large
  "nrows 1", "nrows 1e30"                => :too_large
  "nrows 1", "nrows 50000000"            => :too_few
  "7 8", ""                              => :too_few
  "7 8", "7"                             => :too_few
  "7 8", "7 8 9"                         => :too_many
  "7 8", "7 nan"                         => :bad_value
  "7 8", "7 inf"                         => :bad_value
  "7 8", "7 1e999"                       => :bad_value
  "7 8", "7,5 8,5"                       => :bad_value
  "7 8", "7 nodata_value 8"              => :bad_value
}

test "a file's words aren't cut between pieces"
    with Fs, Disk, FileInfo, FileControl = FakeDisk.new() {
  header = "\u{feff}ncols 20000 nrows 1 xllcorner 0 yllcorner 0 cellsize 1{" ".repeat(each(1, 8))}"
  io.save("long.asc", header + "123456.7890625 ".repeat(20_000).trim())
  expect read_file("long.asc").elevations == List.filled(20_000, 123_456.7890625)
  io.save("long.asc", header + "0".repeat(piece_bytes))
  expect read_file("long.asc") fails Problem.bad_value
}
