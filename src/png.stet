// Writes PNG files. It compresses only runs of one color, which is most of a mask and all of the
// sky.
import cores
import crc
import ./deflate { Compressor, Part }
import ./image { Frame, band_rows }

pub table Colors | channels: Int | code: u8 {
  gray           | 1             | 0
  rgb            | 3             | 2
}

pub const signature: [u8; 8] = [0x89, 'P', 'N', 'G', '\r', '\n', 0x1a, '\n']

const max_chunk_bytes = 1 << 20

// Adds a file to `out` in pieces, so that it's never all in memory. `add_rows` has to add the rows
// from its first argument up to its second, which are one band, and is called on all cores.
pub fn encode<S: Owned, E: Copy>(
  frame: Frame,
  colors: Colors,
  take out: S,
  write: concurrent fn(edit S, [u8]) fails E,
  add_rows: concurrent fn(Int, Int, edit Compressor),
) -> S {
  var header = List<u8>()
  header.put_be32(u32(frame.width))
  header.put_be32(u32(frame.height))
  header.extend([8, colors.code, 0, 0, 0])  // Eight bits a channel, and no interlacing.
  write(edit out, signature)
  write_chunk(edit out, "IHDR", header, write)

  var file = cores.fold(
    List.filled_by(frame.height.ceil_div(band_rows), band => band * band_rows),
    :in_order,
    Unfinished { out, stream: Part.start() },
    top => {
      var compressor = Compressor.new(frame.width, colors.channels)
      add_rows(top, min(top + band_rows, frame.height), edit compressor)
      compressor.finish()
    },
    (edit so_far, take part) => {
      so_far.stream.append(part)
      so_far.write_data(max_chunk_bytes, write)
    },
  )

  file.stream.end()
  file.write_data(1, write)
  write_chunk(edit file.out, "IEND", [], write)
  take file.out
}

// `stream` holds what has yet to be written to `out`.
type Unfinished<S> { out: S, stream: Part }

// Writes chunks of the stream, until fewer than `min_bytes` are left.
fn Unfinished.write_data<S: Owned, E>(edit self, min_bytes: Int, write: fn(edit S, [u8]) fails E) {
  edit bytes = @stream.bits.bytes
  while bytes.size >= min_bytes {
    size = min(bytes.size, max_chunk_bytes)
    write_chunk(edit @out, "IDAT", bytes[..size], write)
    bytes.remove_range(0, size)
  }
}

fn write_chunk<S: Owned, E>(
  edit out: S,
  kind: Str,
  contents: [u8],
  write: fn(edit S, [u8]) fails E,
) {
  write(edit out, u32(contents.size).be_bytes())
  write(edit out, kind)
  write(edit out, contents)
  write(edit out, crc.crc32(crc.crc32(0, kind), contents).be_bytes())
}
