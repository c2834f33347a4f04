// Cuts a text scan into pieces of whole lines, which any core can parse.
import io
import ./byte_order_mark
import ./points { Points }
import ./tallies { span_bytes }
import ./xyz { BadLine }

// This much is read at a time. It holds the longest line, and fits in a core's cache.
const piece_bytes = xyz.max_line_bytes

// A piece doesn't know how many lines came before it, so it numbers its own from 1.
type Outcome = finished(line_count: Int) | bad_line(BadLine)

// The lines that start from `at` up to `until`, in a text that runs from `start` up to `end`.
data LineSpan { at: Size, until: Size, start: Size, end: Size }

// Does what `scan.fold` does. If there's a `seekable` file of more than one piece, each core reads
// its own spans of that. Otherwise they take turns with the reader.
pub fn fold<T: Copy + Owned>(
  take reader: io.Reader,
  seekable: io.File?,
  take so_far: List<T>,
  start: concurrent fn() -> T,
  add: concurrent fn(edit T, Points),
) -> List<T> {
  byte_order_mark.skip(edit reader)
  if seekable is some(file) and reader.size() is some(end) and end > piece_bytes {
    at = reader.position()
    before_first = LineSpan { at, until: at, start: at, end }
    tallies.fold(so_far, start, before_first, next_span, 0, add_outcome, (span, edit tally) => {
      outcome_of(() => read_span(file, span, points => add(edit tally, points)))
    })
  } else {
    tallies.fold(so_far, start, reader, next_lines, 0, add_outcome, (lines, edit tally) => {
      outcome_of(() => xyz.parse(lines, 1, points => add(edit tally, points)))
    })
  }
}

// `parse` returns the number of the line after its last.
fn outcome_of<E>(parse: fn() -> Int fails BadLine | E) -> Outcome {
  Outcome.finished(parse() - 1) catch BadLine(line) { Outcome.bad_line(line) }
}

fn add_outcome(edit line_count: Int, outcome: Outcome) {
  match outcome {
    :finished(more) => line_count += more
    :bad_line(line) => fail BadLine { ..line, number: line_count + line.number }
  }
}

fn next_lines(edit reader: io.Reader) -> List<u8>? {
  if reader.fill(piece_bytes) == 0 { return none }
  lines = copy whole_lines(reader.buffered().first_items(piece_bytes))
  reader.skip(lines.size)
  lines
}

fn next_span(edit last: LineSpan) -> LineSpan? {
  at = last.until
  if at == last.end { return none }
  last = LineSpan { ..last, at, until: min(at + span_bytes(last.end - at), last.end) }
  last
}

// Returns the number of the line after its last.
fn read_span(file: io.File, span: LineSpan, use: fn(Points)) -> Int {
  var buffer = List<u8>.filled(piece_bytes, 0), number = 1

  // The line that holds the byte before the span belongs to an earlier one.
  var is_mid_line = span.at > span.start
  var at = span.at - Int(is_mid_line)
  while at < span.until {
    edit bytes = buffer[..min(piece_bytes, span.end - at)]
    if file.read_at(at, edit bytes) < bytes.size { fail file.error(:busy) }
    lines = whole_lines(bytes)
    last_byte = if is_mid_line { 0 } else { min(span.until - at, lines.size) - 1 }
    size = min(last_byte + lines[last_byte..].find_or_end('\n') + 1, lines.size)
    if not is_mid_line { number = xyz.parse(lines[..size], number, use) }
    (at, is_mid_line) = (at + size, false)
  }

  number
}

// `bytes` is a full piece, or else the end of the text. If one line fills the whole piece, that's
// passed on for the parser to refuse.
fn whole_lines(bytes: [u8]) -> [u8] {
  if bytes.size < piece_bytes { return bytes }
  if bytes.find_last('\n') is some(end) { bytes[..end + 1] } else { bytes }
}
