import ./blocks { positions_in }

fn parsed(text: [u8], first_line: Int) -> List<Position> {
  var found = List<Position>()
  parse(text, first_line, points => found.append(positions_in(points)))
  found
}

test "blanks or commas separate the columns, and later ones are ignored" {
  line =
    each("1 -2.5 3e1", "  1\t-2.5  30 \r", "1,-2.5,30", "1 , -2.5, 30,7,leaf", "1 -2.5 30 255 0 0")
  expect parsed(line, 1) == [vec3(1.0, -2.5, 30.0)]
}

test "comments, blank lines and column names are skipped" {
  text = "# plot 7\n//X,Y,Z\n\"X\",\"Y\",\"Z\",\"Intensity\"\nx y z\n\n \r\n1 2 3\n4 5 6"
  expect parsed(text, 1) == [vec3(1.0, 2.0, 3.0), vec3(4.0, 5.0, 6.0)]
}

test "a line that isn't a point is refused by its number" {
  line = each(
    "1 2",
    "1 2 x",
    "1,,2,3",
    "nan 1 2",
    "1 inf 2",
    "1 2 1e999",
    "1,5 2,5 3,5",
    "1 2 3,5",
    "1,5,2 3",
    "z y x",
    "12",
  )
  expect parsed("0 0 0\n\n{line}\n", 10) fails BadLine { number: 12 }
}

test "printed points read back" (millimetres: List<(i32, i32, i32)>) {
  positions =
    millimetres.map(((x, y, z)) => vec3(F64(x) / 1000.0, F64(y) / 1000.0, F64(z) / 1000.0))
  text = positions.map(p => "{p.x.to_fixed(3)} {p.y.to_fixed(3)} {p.z.to_fixed(3)}\n").join("")
  expect parsed(text, 1) == positions
}

test "lines that end with CR alone are refused, and not taken for one point" {
  expect parsed(each("1 2 3\r4 5 6\r", "# plot 7\r1 2 3\r"), 1) fails BadLine { number: 1 }
}
