// Grids as ESRI ASCII text: a header of names and numbers, and then the rows from north to south.
import ./grid { Grid }

const usual_no_data = -9999

// This much text is handled at a time.
const piece_bytes = 1 << 18

pub fn write<E>(ground: Grid, add: fn([u8]) fails E) {
  lattice = ground.lattice
  var text = "ncols {lattice.columns}\nnrows {lattice.rows}\n"
  text.add("xllcorner {plain(lattice.west)}\nyllcorner {plain(lattice.south)}\n")
  text.add("cellsize {plain(lattice.cell_size)}\nNODATA_value {usual_no_data}\n")
  for row in ground.elevations.chunks(lattice.columns) {
    for column, elevation in row {
      if elevation == grid.unknown {
        text.add_int(usual_no_data)
      } else {
        text.add(fixed(elevation))
      }

      text.push(if column + 1 < row.size { ' ' } else { '\n' })
      if text.size >= piece_bytes {
        add(text)
        text.clear()
      }
    }
  }

  add(text)
}

fn plain(number: F64) -> Text {
  if number == 0.0 { "0" } else { number.without_exponent() }
}

fn fixed(elevation: F64) -> Text {
  text = elevation.to_fixed(3)
  if text == "-0.000" { "0.000" } else { text }
}
