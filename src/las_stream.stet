// Walks a LAS scan from its header to its end, and cuts its records into pieces that any core can
// decode. The scan has to hold just what its header counts.
import io
import ./las { Layout, Problem, Trailer, ZeroRecords }
import ./points { Points, block_size }
import ./tallies { span_bytes }

// About this much is read at a time, which fits in a core's cache.
const piece_bytes = 1 << 17

// The reader is at the first of the records that are `left`.
type Walk { reader: io.Reader, left: Size, record_size: Int, trailer: Trailer? }

// The bytes of some whole records in a file.
data RecordSpan { at: Int, size: Int }

// Does what `scan.fold` does. If there's a `seekable` file, each core reads its own spans of that,
// and the reader only steps over them. Otherwise they take turns with the reader.
pub fn fold<T: Copy + Owned>(
  take reader: io.Reader,
  seekable: io.File?,
  take so_far: List<T>,
  start: concurrent fn() -> T,
  add: concurrent fn(edit T, Points),
) -> List<T> {
  header = las.parse_header(reader.buffered())
  if not reader.seek(header.points_at) { fail Problem.cut_short }
  (layout, zeros) = (header.layout, ZeroRecords.new())
  walk = Walk {
    reader,
    left: header.count,
    record_size: layout.record_size,
    trailer: header.trailer,
  }

  if seekable is some(file) {
    tallies.fold(
      so_far,
      start,
      walk,
      Walk.next_span,
      zeros,
      ZeroRecords.add,
      (span, edit tally) => read_span(file, span, layout, points => add(edit tally, points)),
    )
  } else {
    tallies.fold(
      so_far,
      start,
      walk,
      Walk.next_piece,
      zeros,
      ZeroRecords.add,
      (piece, edit tally) => layout.decode(piece, points => add(edit tally, points)),
    )
  }
}

fn Walk.next_piece(edit self) -> List<u8>? {
  size = try @advance(records_per_read(@record_size))
  if @reader.fill(size) < size { fail Problem.cut_short }
  records = copy @reader.buffered()[..size]
  @reader.skip(size)
  records
}

fn Walk.next_span(edit self) -> RecordSpan? {
  fitting = span_bytes(@left.saturating_mul(@record_size)) / @record_size
  size = try @advance(fitting.round_up(records_per_read(@record_size)))
  at = @reader.position()
  if not @reader.seek(at + size) { fail Problem.cut_short }
  RecordSpan { at, size }
}

// Counts off up to that many records, and returns their size in bytes. If none are left, it checks
// the rest of the scan and returns none.
fn Walk.advance(edit self, most: Int) -> Int? {
  if @left == 0 {
    @check_end()
    return none
  }

  count = min(@left, most)
  @left -= count
  count * @record_size
}

fn Walk.check_end(edit self) {
  if @trailer is some(trailer) { skip_trailer(edit @reader, trailer) }

  // A writer that crashed, or that couldn't seek, leaves a count that's too low.
  if @reader.fill(@record_size) >= @record_size { fail Problem.uncounted }
}

fn skip_trailer(edit reader: io.Reader, trailer: Trailer) {
  if not reader.seek(trailer.at) { fail Problem.cut_in_trailer }
  for _ in 0..trailer.count {
    is_skipped = reader.fill(las.extended_header_size) >= las.extended_header_size
      and las.extended_record_end(reader.position(), reader.buffered()) is some(end)
      and reader.seek(end)
    if not is_skipped { fail Problem.cut_in_trailer }
  }
}

fn read_span(file: io.File, span: RecordSpan, layout: Layout, use: fn(Points)) -> ZeroRecords {
  step = records_per_read(layout.record_size) * layout.record_size
  var buffer = List<u8>.filled(min(step, span.size), 0), zeros = ZeroRecords.new()
  for done in 0..span.size by step {
    edit records = buffer[..min(step, span.size - done)]
    if file.read_at(span.at + done, edit records) < records.size { fail Problem.cut_short }
    zeros.add(layout.decode(records, use))
  }

  zeros
}

// Full blocks are the quickest to decode.
fn records_per_read(record_size: Int) -> Int {
  fitting = piece_bytes / record_size
  if fitting < block_size { fitting } else { fitting - fitting % block_size }
}
