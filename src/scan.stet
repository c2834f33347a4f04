// Streams a scan a piece at a time, so that only a few pieces for each core are ever in memory.
import cores
import io
import ./byte_order_mark
import ./las
import ./points { Points, block_size }
import ./xyz

// This much text is read at a time, or this much of a LAS file. Each fits in a core's cache.
const piece_bytes = xyz.max_line_bytes
const las_piece_bytes = 1 << 17

// A core reads up to this much of a file before it asks for more.
const max_span_bytes = 1 << 25

pub table Problem | message: LogLine {
  empty           | "it's empty"
}

// If `can_seek`, the cores read their own pieces of the file, and the reader only steps over them.
type Source { reader: io.Reader, can_seek: Bool, rest: Rest }

// What's still to come from the reader.
type Rest = lines | unread_lines(start: Size, end: Size) | records(count: Size, header: las.Header)

// Whole lines or whole records, which any core can decode.
type Piece =
  | lines(bytes: List<u8>)
  | unread_lines(LineSpan)
  | records(bytes: List<u8>, layout: las.Layout)
  | unread_records(at: Int, size: Int, layout: las.Layout)

// The lines that start from `at` up to `until`, in a text that runs from `start` up to `end`.
data LineSpan { at: Size, until: Size, start: Size, end: Size }

// How many lines of text some pieces had, and how many LAS records that are all zero bytes.
data Counts { lines: Int = 0, zero_records: Int = 0 }

// A piece doesn't know how many lines came before it, so it numbers its own from 1.
type Outcome = finished(Counts) | bad_line(xyz.BadLine)

// Holds each tally between one piece and the next.
port Idle<T: Owned> {
  push(take tally: T)
  pop() -> T?
  remove_all() -> List<T>
}

locked type Shelf<T: Owned> { tallies: List<T> }

Shelf<T> is Idle<T> {
  fn push(edit self, take tally: T) { @tallies.push(tally) }

  fn pop(edit self) -> T? { @tallies.pop() }

  fn remove_all(edit self) -> List<T> { @tallies.take() }
}

// Adds each block of points to one of the tallies, on all cores. A core that finds them all in use
// starts another. It fails unless it has read the whole scan. With no `path`, it reads standard
// input.
pub fn fold<T: Copy + Owned>(
  path: Path?,
  take tallies: List<T>,
  start: concurrent fn() -> T,
  add: concurrent fn(edit T, Points),
) -> List<T> {
  file = if path is some(named) { io.open(named) } else { io.open_stdin() }
  reader = if file is some(opened) { opened.reader() } else { io.stdin() }
  can_seek = file is not none and reader.size() is not none
  source = Source.open(reader, can_seek)
  with Idle<T> = Shelf { tallies } {
    _ = cores.fold_stream(source, Source.next, :in_order, Counts {}, piece => {
      var tally = Idle<T>.pop() else start()
      outcome = Outcome.finished(
        piece.decode(file, points => add(edit tally, points))
      ) catch xyz.BadLine(line) {
        Outcome.bad_line(line)
      }

      Idle<T>.push(tally)
      outcome
    }, add_outcome)

    Idle<T>.remove_all()
  }
}

fn add_outcome(edit total: Counts, outcome: Outcome) {
  match outcome {
    :finished(counts) => {
      total.lines += counts.lines
      total.zero_records += counts.zero_records

      // One may be a real point at the header's offset.
      if total.zero_records > 1 { fail las.Problem.zeroed }
    }
    :bad_line(line) => fail xyz.BadLine { ..line, number: total.lines + line.number }
  }
}

fn Source.open(take reader: io.Reader, can_seek: Bool) -> Source {
  // An empty input is far more often a command that failed than a scan with no points.
  if reader.fill(las.max_header_size) == 0 { fail Problem.empty }
  if reader.buffered().starts_with(las.signature) {
    header = las.parse_header(reader.buffered())
    if not reader.seek(header.points_at) { fail las.Problem.cut_short }
    return Source { reader, can_seek, rest: :records(header.count, header) }
  }

  byte_order_mark.skip(edit reader)
  rest: Rest = if can_seek and reader.size() is some(size) and size > piece_bytes {
    :unread_lines(reader.position(), size)
  } else {
    :lines
  }

  Source { reader, can_seek, rest }
}

fn Source.next(edit self) -> Piece? {
  match @rest {
    :lines => @next_lines()
    :unread_lines(start, end) => @next_line_span(start, end)
    :records(count, header) => @next_records(count, header)
  }
}

fn Source.next_lines(edit self) -> Piece? {
  available = @reader.fill(piece_bytes)
  if available == 0 { return none }
  size = whole_lines(@reader.buffered().first_items(piece_bytes)).size
  :lines(@take_bytes(size))
}

fn Source.next_line_span(edit self, start: Size, end: Size) -> Piece? {
  at = @reader.position()
  if at == end { return none }
  until = min(at + span_bytes(end - at), end)
  if not @reader.seek(until) { panic("a reader can seek up to its size") }
  :unread_lines(LineSpan { at, until, start, end })
}

fn Source.next_records(edit self, left: Size, header: las.Header) -> Piece? {
  record_size = header.layout.record_size
  if left == 0 {
    if header.trailer is some(trailer) { @skip_trailer(trailer) }

    // A writer that crashed, or that couldn't seek, leaves a count that's too low.
    if @reader.fill(record_size) >= record_size { fail las.Problem.uncounted }
    return none
  }

  step = records_per_read(record_size)
  count = min(
    left,
    if @can_seek {
      (span_bytes(left.saturating_mul(record_size)) / record_size).round_up(step)
    } else {
      step
    },
  )
  (at, size) = (@reader.position(), count * record_size)
  @rest = :records(left - count, header)
  if @can_seek {
    if not @reader.seek(at + size) { fail las.Problem.cut_short }
    return :unread_records(at, size, header.layout)
  }

  if @reader.fill(size) < size { fail las.Problem.cut_short }
  :records(@take_bytes(size), header.layout)
}

fn Source.skip_trailer(edit self, trailer: las.Trailer) {
  if not @reader.seek(trailer.at) { fail las.Problem.cut_in_trailer }
  for _ in 0..trailer.count {
    is_skipped = @reader.fill(las.extended_header_size) >= las.extended_header_size
      and las.extended_record_end(@reader.position(), @reader.buffered()) is some(end)
      and @reader.seek(end)
    if not is_skipped { fail las.Problem.cut_in_trailer }
  }
}

fn Source.take_bytes(edit self, size: Int) -> List<u8> {
  bytes = copy @reader.buffered()[..size]
  @reader.skip(size)
  bytes
}

// Full blocks are the quickest to decode.
fn records_per_read(record_size: Int) -> Int {
  fitting = las_piece_bytes / record_size
  if fitting < block_size { fitting } else { fitting - fitting % block_size }
}

// Spans shrink toward the end of a file, so that the cores finish together.
fn span_bytes(left: Int) -> Int { (left / 8).clamp(4 * piece_bytes, max_span_bytes) }

fn Piece.decode(self, file: io.File?, use: fn(Points)) -> Counts {
  match self {
    :lines(bytes) => Counts { lines: xyz.parse(bytes, 1, use) - 1 }
    :unread_lines(span) => {
      some(opened) = file else panic("only a file's pieces are left unread")
      Counts { lines: read_lines(opened, span, use) }
    }
    :records(bytes, layout) => Counts { zero_records: layout.decode(bytes, use) }
    :unread_records(at, size, layout) => {
      some(opened) = file else panic("only a file's pieces are left unread")
      Counts { zero_records: read_records(opened, at, size, layout, use) }
    }
  }
}

fn read_lines(file: io.File, span: LineSpan, use: fn(Points)) -> Int {
  var buffer = List<u8>.filled(piece_bytes, 0), number = 1

  // The line that holds the byte before the span belongs to an earlier one.
  var is_mid_line = span.at > span.start
  var at = span.at - Int(is_mid_line)
  while at < span.until {
    edit bytes = buffer[..min(piece_bytes, span.end - at)]
    if file.read_at(at, edit bytes) < bytes.size { fail file.error(:busy) }
    lines = whole_lines(bytes)
    last_byte = if is_mid_line { 0 } else { min(span.until - at, lines.size) - 1 }
    size = min(last_byte + lines[last_byte..].find_or_end('\n') + 1, lines.size)
    if not is_mid_line { number = xyz.parse(lines[..size], number, use) }
    (at, is_mid_line) = (at + size, false)
  }

  number - 1
}

// `bytes` is a full piece, or else the end of the text. If one line fills the whole piece, that's
// passed on for the parser to refuse.
fn whole_lines(bytes: [u8]) -> [u8] {
  if bytes.size < piece_bytes { return bytes }
  if bytes.find_last('\n') is some(end) { bytes[..end + 1] } else { bytes }
}

// Returns how many of them are all zeros.
fn read_records(file: io.File, at: Int, size: Int, layout: las.Layout, use: fn(Points)) -> Int {
  step = records_per_read(layout.record_size) * layout.record_size
  var buffer = List<u8>.filled(min(step, size), 0), zero_count = 0
  for done in 0..size by step {
    edit records = buffer[..min(step, size - done)]
    if file.read_at(at + done, edit records) < records.size { fail las.Problem.cut_short }
    zero_count += layout.decode(records, use)
  }

  zero_count
}
