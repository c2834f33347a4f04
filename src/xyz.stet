// Scans as text: a line of x, y and z for each point, separated by blanks or by commas. Further
// columns are ignored, as are blank lines, comments and a line that names the columns. A zero byte
// is damage, even in those.
import vectors { vec3 }
import ./decimals
import ./points { Points, Position, block_size }

// With its line break, a line has to fit in this many bytes.
pub const max_line_bytes = 1 << 18

pub type Flaw = not_a_point | zero_byte | too_long

pub data BadLine { number: Int, flaw: Flaw = :not_a_point }

pub fn BadLine.message(self) -> Text {
  match @flaw {
    :not_a_point => "line {@number} doesn't start with x, y and z"
    :zero_byte => "line {@number} has a zero byte, as in an unfinished download"
    :too_long => "it isn't a scan, since it has a line of over 256 KB"
  }
}

const blanks = ascii_set(" \t\r")
const separators = ascii_set(" \t\r,")

// The white space that may come before the names. It has no tab, since a tab ends a field.
const indent = ascii_set(" \u{c}")

// `text` is whole lines, or else the first `max_line_bytes` of a line that's too long. Its first
// line has the number `first_line`. Returns the next one's.
pub fn parse(text: [u8], first_line: Int, use: fn(Points)) -> Int {
  // Zeros come first, since a long run of them would pass for a line that's too long.
  if text.find(0) is some(zero_at) {
    // The lines before that one are still read, so that it's the first bad line that's named.
    start = text[..zero_at].find_last('\n').map(end => end + 1) else 0
    fail BadLine { number: parse_lines(text[..start], first_line, use), flaw: :zero_byte }
  }

  if text.size >= max_line_bytes and not text.has('\n') {
    fail BadLine { number: first_line, flaw: :too_long }
  }

  parse_lines(text, first_line, use)
}

fn parse_lines(text: [u8], first_line: Int, use: fn(Points)) -> Int {
  var points = Points {}, usual = decimals.Reader.new(), number = first_line, at: Size = 0
  while at < text.size {
    before = points.count
    if usual.is_paying_off() { at = usual.read(text, at, edit points) }
    number += points.count - before
    if points.count == block_size {
      use(points)
      points.count = 0
    } else if at < text.size {
      line = text[at..].cut('\n').0
      if parse_line(line, number) is some(position) { points.push(position) }
      (at, number) = (at + line.size + 1, number + 1)
    }
  }

  use(points)
  number
}

// Returns none for a line that's ignored.
fn parse_line(line: [u8], number: Int) -> Position? {
  // If lines end with CR alone, all but the first would pass for further columns.
  if line.trim_end().has('\r') { fail BadLine { number } }
  position = parse_point(line)
  if position is none and not is_ignored(line) { fail BadLine { number } }
  position
}

fn parse_point(line: [u8]) -> Position? {
  (x, y, z) = try first_columns(line)
  vec3(try parse_number(x), try parse_number(y), try parse_number(z))
}

pub fn parse_number(word: [u8]) -> F64? {
  number = try word.to_float()
  if number.is_finite() { number } else { none }
}

// Splits a line of numbers or of names. Commas have to separate all three columns or none, or
// decimal commas, as in `1,5 2,5 3,5`, would be misread. A tab too many, even at the line's start,
// makes a column empty, just as a comma does, and an empty column is neither a number nor a name.
inline fn first_columns(line: [u8]) -> ([u8], [u8], [u8])? {
  (x, x_has_comma, after_x) = next_column(line[line.skip(0, " ")..])
  (y, y_has_comma, after_y) = next_column(after_x)
  z = after_y[..after_y.find_in_or_end(separators)]
  next = after_y.skip(z.size, blanks)
  z_has_comma = after_y.get(next) == ','
  is_last = next + Int(z_has_comma) == after_y.size
  is_consistent = x_has_comma == y_has_comma and (z_has_comma == y_has_comma or is_last)
  if is_consistent { (x, y, z) } else { none }
}

// Returns the first column, whether a comma follows it, and the line from the next column on.
inline fn next_column(line: [u8]) -> ([u8], Bool, [u8]) {
  column = line[..line.find_in_or_end(separators)]
  rest = after_gap(line[column.size..])
  has_comma = rest.first() == ','
  (column, has_comma, if has_comma { after_gap(rest[1..]) } else { rest })
}

// Skips spaces, and at most one tab among them.
inline fn after_gap(text: [u8]) -> [u8] {
  end = text.skip(0, " ")
  text[if text.get(end) == '\t' { text.skip(end + 1, " ") } else { end }..]
}

fn is_ignored(line: [u8]) -> Bool {
  text = line.trim()
  text.is_empty() or text.starts_with("#") or text.starts_with("//") or is_line_of_names(line)
}

fn is_line_of_names(line: [u8]) -> Bool {
  names = line[line.skip(0, indent)..].trim_end().lower_ascii().replace("\"", "")
  first_columns(names) is some((x, y, z)) and x == "x" and y == "y" and z == "z"
}
