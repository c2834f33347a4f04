// A picture before it's colored: a sample for each pixel, row by row from the top.
import ./sample { Sample }

pub type Side = Int where 1 <= it <= 65_535

pub data Frame { width: Side, height: Side }

// A pixel is named by its index among the samples.
pub inline fn Frame.column(self, pixel: Size) -> Int { pixel % @width }

pub inline fn Frame.row(self, pixel: Size) -> Int { pixel / @width }

pub data Image { frame: Frame, samples: List<Sample> }
  where samples.size == frame.width * frame.height

// Nothing is known of what's outside the frame, so it's empty.
pub inline fn Image.at(self, x: Int, y: Int) -> Sample {
  if 0 <= x < @frame.width and 0 <= y < @frame.height {
    @samples[y * @frame.width + x]
  } else {
    sample.empty
  }
}

pub inline fn Image.row(self, y: Int) -> [Sample] { @samples.chunk(y, @frame.width) }
