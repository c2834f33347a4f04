// Streams a scan a piece at a time, so that only a few pieces for each core are ever in memory.
import cores
import io
import ./points { Points }
import ./xyz

// A piece and its points fit in a core's cache.
const piece_bytes = 1 << 18

pub table Problem | message: LogLine {
  empty           | "it's empty"
  long_line       | "it isn't a scan, since it has a line of over 256 KB"
}

const byte_order_mark: [u8; 3] = [0xef, 0xbb, 0xbf]

type Source { reader: io.Reader, next_line: Int = 1 }

// Whole lines, which any core can decode.
type Piece { bytes: List<u8>, first_line: Int }

// Calls `digest` on each batch of points, on all cores, and `add` on its results one at a time. It
// fails unless it has read the whole scan.
pub fn fold<S: Owned, R: Copy + Owned>(
  take reader: io.Reader,
  take initial: S,
  digest: concurrent fn(Points) -> R,
  add: concurrent fn(edit S, take R),
) -> S {
  (total, _) = cores.fold_stream(
    Source.open(reader),
    Source.next,
    :in_order,
    initial,
    piece => digest(piece.points()),
    add,
  )
  total
}

fn Source.open(take reader: io.Reader) -> Source {
  // An empty input is far more often a command that failed than a scan with no points.
  if reader.fill(byte_order_mark.size) == 0 { fail Problem.empty }
  if reader.buffered().starts_with(byte_order_mark) { reader.skip(byte_order_mark.size) }
  Source { reader }
}

fn Source.next(edit self) -> Piece? {
  available = @reader.fill(piece_bytes)
  if available == 0 { return none }
  size = if available < piece_bytes {
    available
  } else {
    1 + (@reader.buffered()[..piece_bytes].find_last('\n') else fail Problem.long_line)
  }

  piece = Piece { bytes: @reader.buffered()[..size], first_line: @next_line }
  @reader.skip(size)
  @next_line += piece.bytes.count(byte => byte == '\n')
  piece
}

fn Piece.points(self) -> Points { xyz.parse(@bytes, @first_line) }
