// Opens a scan, and hands it to the code for its format. That streams it a piece at a time, so only
// a few pieces for each core are ever in memory.
import io
import ./las
import ./las_stream
import ./points { Points }
import ./xyz_stream

pub table Problem | message: LogLine {
  empty           | "it's empty"
}

// Adds each block of points to one of the tallies, on all cores, and may `start` more of them. It
// fails unless it has read the whole scan. With no `path`, it reads standard input.
pub fn fold<T: Copy + Owned>(
  path: Path?,
  take tallies: List<T>,
  start: concurrent fn() -> T,
  add: concurrent fn(edit T, Points),
) -> List<T> {
  file = if path is some(named) { io.open(named) } else { io.open_stdin() }
  var reader = if file is some(opened) { opened.reader() } else { io.stdin() }

  // An empty input is far more often a command that failed than a scan with no points.
  if reader.fill(las.max_header_size) == 0 { fail Problem.empty }

  // A named pipe is opened as a file, but it has no size, and can only be read in order.
  seekable = if reader.size() is none { none } else { file }
  if reader.buffered().starts_with(las.signature) {
    las_stream.fold(reader, seekable, tallies, start, add)
  } else {
    xyz_stream.fold(reader, seekable, tallies, start, add)
  }
}
