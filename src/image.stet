// A picture before it's colored: a sample for each pixel, row by row from the top.
import ./sample { Sample }

pub type Side = Int where 1 <= it <= 65_535

pub data Frame { width: Side, height: Side }

pub data Pixel { x: u16, y: u16 }

pub spec fn Frame.has(self, pixel: Pixel) -> Bool { pixel.x < @width and pixel.y < @height }

// A pixel may also be named by its index, counting row by row.
pub inline fn Frame.column(self, pixel: Size) -> Int { pixel % @width }

pub inline fn Frame.row(self, pixel: Size) -> Int { pixel / @width }

// A picture is kept in bands of this many rows, so that each stage can reuse the last one's memory.
pub const band_rows = 32

// A band that has no samples is all empty, and `blank` stands for each of its rows.
pub data Image { frame: Frame, bands: List<List<Sample>>, blank: List<Sample> }
  where blank.size == frame.width
    and every seen in blank { seen == sample.empty }
    and bands.size == frame.height.ceil_div(band_rows)
    and every band in bands { band.size == 0 or band.size == band_rows * frame.width }

pub fn Image.new(frame: Frame, take bands: List<List<Sample>>) -> Image {
  Image { frame, bands, blank: List<Sample>.filled(frame.width, sample.empty) }
}

// Where a pixel is in its band.
pub spec fn Frame.cell_of(self, pixel: Pixel) -> Int { pixel.y % band_rows * @width + pixel.x }

// What the claims take a pixel to hold.
pub spec fn Image.sample_at(self, pixel: Pixel) -> Sample {
  opaque
  if not @frame.has(pixel) { return sample.empty }
  @bands[pixel.y / band_rows].get(@frame.cell_of(pixel)) else sample.empty
}

pub inline fn Image.row(self, y: Size) -> [Sample] {
  claim result.size == @frame.width
  claim every pixel: Pixel {
    if pixel.y == y and @frame.has(pixel) { result[pixel.x] == @sample_at(pixel) }
  }

  band = @bands[y / band_rows][..]
  if band.is_empty() { @blank[..] } else { band.chunk(y % band_rows, @frame.width) }
}

// Nothing is known of what's outside the frame, so it's empty.
pub inline fn Image.at(self, x: Int, y: Int) -> Sample {
  claim every pixel: Pixel {
    if pixel.x == x and pixel.y == y { result == @sample_at(pixel) }
  }

  if 0 <= x < @frame.width and 0 <= y < @frame.height { @row(y)[x] } else { sample.empty }
}

pub fn Image.size(self) -> Size { @frame.width * @frame.height }

pub fn Image.pixel(self, index: Size) -> Sample { @at(@frame.column(index), @frame.row(index)) }

pub proof fn cells_differ(frame: Frame, a: Pixel, b: Pixel) {
  require frame.has(a), frame.has(b), a.y / band_rows == b.y / band_rows
  claim if frame.cell_of(a) == frame.cell_of(b) { a == b }
}
