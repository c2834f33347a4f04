// Some programs start a text file with a byte order mark, which means nothing in a scan or a grid.
import io

const mark: [u8; 3] = [0xef, 0xbb, 0xbf]

// Steps over one, if it's next.
pub fn skip(edit reader: io.Reader) {
  _ = reader.fill(mark.size)
  if reader.buffered().starts_with(mark) { reader.skip(mark.size) }
}
