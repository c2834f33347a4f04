// Streams a scan a piece at a time, so that only a few pieces for each core are ever in memory.
import cores
import io
import ./las
import ./points { Points, block_size }
import ./xyz

// This much is read at a time, which fits in a core's cache.
const piece_bytes = 1 << 18

// A core reads up to this much of a file before it asks for more.
const max_span_bytes = 1 << 25

pub table Problem | message: LogLine {
  empty           | "it's empty"
  long_line       | "it isn't a scan, since it has a line of over 256 KB"
}

const byte_order_mark: [u8; 3] = [0xef, 0xbb, 0xbf]

// If `can_seek`, the cores read their own pieces of the file, and the reader only steps over them.
type Source { reader: io.Reader, can_seek: Bool, rest: Rest }

// What's still to come from the reader.
type Rest = lines(next_number: Int) | records(count: Size, header: las.Header)

// Whole lines or whole records, which any core can decode.
type Piece =
  | lines(bytes: List<u8>, first_number: Int)
  | records(bytes: List<u8>, layout: las.Layout)
  | unread_records(at: Int, size: Int, layout: las.Layout)

// Holds each tally between one piece and the next.
port Idle<T: Owned> {
  push(take tally: T)
  pop() -> T?
  remove_all() -> List<T>
}

locked type Shelf<T: Owned> { tallies: List<T> }

Shelf<T> is Idle<T> {
  fn push(edit self, take tally: T) { @tallies.push(tally) }

  fn pop(edit self) -> T? { @tallies.pop() }

  fn remove_all(edit self) -> List<T> { @tallies.take() }
}

// Adds each block of points to one of the tallies, on all cores. A core that finds them all in use
// starts another. It fails unless it has read the whole scan. With no `path`, it reads standard
// input.
pub fn fold<T: Copy + Owned>(
  path: Path?,
  take tallies: List<T>,
  start: concurrent fn() -> T,
  add: concurrent fn(edit T, Points),
) -> List<T> {
  file = if path is some(named) { io.open(named) } else { none }
  reader = if file is some(opened) { opened.reader() } else { io.stdin() }
  can_seek = file is not none and reader.size() is not none
  source = Source.open(reader, can_seek)
  with Idle<T> = Shelf { tallies } {
    _ = cores.fold_stream(
      source,
      Source.next,
      :in_order,
      0,
      piece => {
        var tally = Idle<T>.pop() else start()
        piece.decode(file, points => add(edit tally, points))
        Idle<T>.push(tally)
        0
      },
      (edit _, take _) => {},
    )
    Idle<T>.remove_all()
  }
}

fn Source.open(take reader: io.Reader, can_seek: Bool) -> Source {
  // An empty input is far more often a command that failed than a scan with no points.
  if reader.fill(las.max_header_size) == 0 { fail Problem.empty }
  if reader.buffered().starts_with(las.signature) {
    header = las.parse_header(reader.buffered())
    if not reader.seek(header.points_at) { fail las.Problem.cut_short }
    return Source { reader, can_seek, rest: :records(header.count, header) }
  }

  if reader.buffered().starts_with(byte_order_mark) { reader.skip(byte_order_mark.size) }
  Source { reader, can_seek, rest: :lines(1) }
}

fn Source.next(edit self) -> Piece? {
  match @rest {
    :lines(number) => @next_lines(number)
    :records(count, header) => @next_records(count, header)
  }
}

fn Source.next_lines(edit self, number: Int) -> Piece? {
  available = @reader.fill(piece_bytes)
  if available == 0 { return none }
  size = if available < piece_bytes {
    available
  } else {
    1 + (@reader.buffered()[..piece_bytes].find_last('\n') else fail Problem.long_line)
  }

  bytes = @take_bytes(size)
  @rest = :lines(number + bytes.count(byte => byte == '\n'))
  :lines(bytes, number)
}

fn Source.next_records(edit self, left: Size, header: las.Header) -> Piece? {
  record_size = header.layout.record_size
  if left == 0 {
    // A writer that crashed, or that couldn't seek, leaves a count that's too low.
    if not header.has_trailer and @reader.fill(record_size) >= record_size {
      fail las.Problem.uncounted
    }

    return none
  }

  wanted = if @can_seek { span_bytes(left.saturating_mul(record_size)) } else { piece_bytes }
  count = min(left, wanted / record_size)
  (at, size) = (@reader.position(), count * record_size)
  @rest = :records(left - count, header)
  if @can_seek {
    if not @reader.seek(at + size) { fail las.Problem.cut_short }
    return :unread_records(at, size, header.layout)
  }

  if @reader.fill(size) < size { fail las.Problem.cut_short }
  :records(@take_bytes(size), header.layout)
}

fn Source.take_bytes(edit self, size: Int) -> List<u8> {
  bytes = copy @reader.buffered()[..size]
  @reader.skip(size)
  bytes
}

// Spans shrink toward the end of a file, so that the cores finish together.
fn span_bytes(left: Int) -> Int { (left / 8).clamp(4 * piece_bytes, max_span_bytes) }

fn Piece.decode(self, file: io.File?, use: fn(Points)) {
  match self {
    :lines(bytes, first_number) => xyz.parse(bytes, first_number, use)
    :records(bytes, layout) => layout.decode(bytes, use)
    :unread_records(at, size, layout) => {
      some(opened) = file else panic("only a file's pieces are left unread")
      read_records(opened, at, size, layout, use)
    }
  }
}

fn read_records(file: io.File, at: Int, size: Int, layout: las.Layout, use: fn(Points)) {
  // Full blocks are the quickest to decode.
  fitting = piece_bytes / layout.record_size
  step = (if fitting < block_size { fitting } else { fitting - fitting % block_size })
    * layout.record_size
  var buffer = List<u8>.filled(min(step, size), 0)
  for done in 0..size by step {
    edit records = buffer[..min(step, size - done)]
    if file.read_at(at + done, edit records) < records.size { fail las.Problem.cut_short }
    layout.decode(records, use)
  }
}
