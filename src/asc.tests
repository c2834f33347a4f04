import ./grid { Lattice }

fn written(ground: Grid) -> Text {
  var text = List<u8>()
  write(ground, piece => text.extend(piece))
  text.into_text() else panic("a grid is ASCII")
}

test "the header has plain decimals, and the cells have three places" {
  lattice = Lattice { west: -0.0, south: -9_650_000.25, cell_size: 1e-7, columns: 3, rows: 2 }
  expect written(Grid { lattice, elevations: [1.0, grid.unknown, -2.34567, -0.0004, -0.0, 1e21] })
    == """
      ncols 3
      nrows 2
      xllcorner 0
      yllcorner -9650000.25
      cellsize 0.0000001
      NODATA_value -9999
      1.000 -9999 -2.346
      0.000 0.000 1000000000000000000000.000

      """
}
