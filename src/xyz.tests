import random
import ./blocks { positions_in }

fn parsed(text: [u8], first_line: Int) -> List<Position> {
  var found = List<Position>()
  _ = parse(text, first_line, points => found.append(positions_in(points)))
  found
}

test "blanks or commas separate the columns, and later ones are ignored" {
  line =
    each("1 -2.5 3e1", "  1\t-2.5  30 \r", "1,-2.5,30", "1 , -2.5, 30,7,leaf", "1 -2.5 30 255 0 0")
  expect parsed(line, 1) == [vec3(1.0, -2.5, 30.0)]
}

test "comments, blank lines and column names are skipped" {
  text = "# plot 7\n//X,Y,Z\n\"X\",\"Y\",\"Z\",\"Intensity\"\nx y z\n\n \r\n1 2 3\n4 5 6"
  expect parsed(text, 1) == [vec3(1.0, 2.0, 3.0), vec3(4.0, 5.0, 6.0)]
}

test "a line that isn't a point is refused by its number" {
  line = each(
    "1 2",
    "1 2 x",
    "1,,2,3",
    "nan 1 2",
    "1 inf 2",
    "1 2 1e999",
    "1,5 2,5 3,5",
    "1 2 3,5",
    "1,5,2 3",
    "z y x",
    "12",
  )
  expect parsed("0 0 0\n\n{line}\n", 10) fails BadLine { number: 12, flaw: :not_a_point }
}

test "a row is read just if its first three fields are filled, whatever separates them" (
  are_filled: [Bool; 6],
  is_names: Bool,
  seed: u64,
) {
  var rng = random.new(seed), fields = List<Text>()
  words = if is_names { ["x", "\"Y\"", "z", "i", "j", "k"] } else { ["1", "2", "3", "4", "5", "6"] }
  for i, is_filled in are_filled {
    word = if is_filled { words[are_filled[..i].count(was_filled => was_filled)] } else { "" }
    fields.push("{["", "", " ", "  "][rng.below(4)]}{word}{["", "", " "][rng.below(3)]}")
  }

  separator = each("\t", ",")
  text = "{fields.join(separator)}{each("", "\r")}\n{long_comment}"
  if are_filled[..3].all(is_filled => is_filled) {
    expect parsed(text, 1) == (if is_names { [] } else { [vec3(1.0, 2.0, 3.0)] })
  } else if separator == "\t" and not are_filled.has(true) {
    expect parsed(text, 1) == []
  } else {
    expect parsed(text, 1) fails BadLine { number: 1, flaw: :not_a_point }
  }
}

test "tabs that only line up the columns can't be told from empty fields" {
  line = each("1 2\t\t3", " \t1 2 3", "1,\t\t2,3", "1,2\t \t,3", "\tx y z", "\"\"\tx\ty\tz")
  expect parsed(line, 1) fails BadLine { number: 1, flaw: :not_a_point }
}

test "the names may be indented by any white space but a tab" {
  expect parsed(each("  x y z", "\u{c} x y z\u{c}"), 1) == []
  expect parsed(each(" \tx y z", "\u{c}\tx y z"), 1) fails BadLine { number: 1, flaw: :not_a_point }
}

test "a tab on each side of a comma is no empty field" {
  expect parsed("1\t,\t2\t,\t3", 1) == [vec3(1.0, 2.0, 3.0)]
}

test "printed points read back" (millimetres: List<(i32, i32, i32)>) {
  positions =
    millimetres.map(((x, y, z)) => vec3(F64(x) / 1000.0, F64(y) / 1000.0, F64(z) / 1000.0))
  text = positions.map(p => "{p.x.to_fixed(3)} {p.y.to_fixed(3)} {p.z.to_fixed(3)}\n").join("")
  expect parsed(text, 1) == positions
}

test "lines that end with CR alone are refused, and not taken for one point" {
  expect parsed(each("1 2 3\r4 5 6\r", "# plot 7\r1 2 3\r"), 1) fails BadLine {
    number: 1,
    flaw: :not_a_point,
  }
}

fn any_digits(most: Int, edit rng: random.Rng) -> Text {
  var digits = ""
  for _ in 0..rng.below(most + 1) {
    digits.add_int([0, 9, rng.below(10), rng.below(10)][rng.below(4)])
  }

  digits
}

// A line that's usual or nearly so.
fn any_line(edit rng: random.Rng) -> List<u8> {
  separator = [" ", " ", ",", "\t"][rng.below(4)]
  numbers = List.filled_by([3, 3, 4, 9][rng.below(4)], _ => {
    fraction = if rng.below(5) == 0 { "" } else { ".{any_digits(9, edit rng)}" }
    "{["", "-"][rng.below(2)]}{rng.below(10)}{any_digits(8, edit rng)}{fraction}"
  })

  var line = (numbers.join(separator) + ["", "", "\r"][rng.below(3)]).into_bytes()
  strays = " ,\t\r.-+e#/:"
  for _ in 0..[0, 0, 1, 2][rng.below(4)] {
    line.insert(rng.below(line.size + 1), strays[rng.below(strays.size)])
  }

  line
}

// The bits tell 0 from -0.
fn bits_of(positions: [Position]) -> List<[u64; 3]> {
  positions.map(p => [p.x.bits(), p.y.bits(), p.z.bits()])
}

const long_comment = "#".repeat(100)

fn expect_plain_reading(line: [u8]) {
  text = concat([line, "\n", long_comment])
  expected = parse_line(line, 1) catch bad {
    expect parsed(text, 1) fails BadLine { number: 1, flaw: :not_a_point }
    return
  }

  expect bits_of(parsed(text, 1))
    == (if expected is some(position) { bits_of([position]) } else { [] })
}

test "the quick reader agrees with the plain one" (seed: u64) {
  var rng = random.new(seed)
  for _ in 0..40 { expect_plain_reading(any_line(edit rng)) }
}

test "it agrees after a line of the same shape, whatever that one's digits" (seed: u64) {
  var rng = random.new(seed)
  for _ in 0..40 {
    line = any_line(edit rng)
    expected = (parse_line(line, 1) catch _ { continue }) else continue
    before = line.map(byte => if byte.is_digit() { '0' } else { byte })
    expect bits_of(parsed(concat([before, "\n", line, "\n", long_comment]), 1)[1..])
      == bits_of([expected])
  }
}

test "it agrees at the edges of what's usual" {
  expect_plain_reading(
    each(
      "89999999.99999999 -89999999.99999999 -0.0",
      "99999999.99999999 1 2",
      "1. 2. 3.",
      "1 2 3 ,4",
      "1 2 3  ,4",
      "1 2 3,",
      "1,2,3 4",
      "1 2 3 4\r5",
      "1 2 3\r\r",
      "1 2 .3",
      "1 2 -",
      "1 2 3.4.5",
      "1 2",
    )
  )
}

test "usual lines are read quickly, and still counted" {
  text = "712345.678 9650012.345 -3.25 1234\n1,2,3\r\n".repeat(150)
  var points = Points {}, usual = decimals.Reader.new()
  expect usual.read(text, 0, edit points) == text.size * block_size / 300
  expect parsed(text, 1)
    == [vec3(712_345.678, 9_650_012.345, -3.25), vec3(1.0, 2.0, 3.0)].repeat(150)
  expect parsed("{text}\n{text}oops", 1) fails BadLine { number: 602, flaw: :not_a_point }
}

test "a line isn't taken for one that has other marks in the same places" {
  expect parsed("1.2 3 4\n1 2.3 4\n1,2.3,4\n-1 2 3\n 1 2 3\n#1 2 3\n{long_comment}", 1) == [
    vec3(1.2, 3.0, 4.0),
    vec3(1.0, 2.3, 4.0),
    vec3(1.0, 2.3, 4.0),
    vec3(-1.0, 2.0, 3.0),
    vec3(1.0, 2.0, 3.0),
  ]
  expect parsed(
    "1.2 3 4\n{each("1x2 3 4", "1.2,3 4", "1.2 3 4,5")}\n{long_comment}",
    1,
  ) fails BadLine { number: 2, flaw: :not_a_point }
}

test "a number doesn't depend on the line before it" {
  first = each("99999999.99999999", "10000000.00000000")
  expect parsed("{first} 0 0\n99999999.99999999 0 0\n{long_comment}", 1)[1].x
    == 99_999_999.999_999_99
}

test "a line that fills a whole piece is too long, unless it has a zero byte" {
  longest = "#".repeat(max_line_bytes - 1)
  expect parsed("{longest}{each("", "\n")}", 7) == []
  expect parsed("{longest}#", 7) fails BadLine { number: 7, flaw: :too_long }
  expect parsed("{longest}\u{0}", 7) fails BadLine { number: 7, flaw: :zero_byte }
}
