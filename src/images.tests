// Converts between images and plain lists of samples, for tests.
import ./image { Frame, Image, band_rows }
import ./sample { Sample }

// As in the program, a band that's all empty has no samples.
pub fn bands_of(samples: [Sample], width: Size) -> List<List<Sample>> {
  samples.chunks(band_rows * width).map(rows => {
    var band = List<Sample>()
    if rows.any(seen => seen != sample.empty) {
      band.extend(rows)
      band.grow_to(band_rows * width, sample.empty)
    }

    band
  })
}

pub fn banded(frame: Frame, samples: [Sample]) -> Image {
  Image.new(frame, bands_of(samples, frame.width))
}

pub fn samples_of(picture: Image) -> List<Sample> {
  List.filled_by(picture.size(), i => picture.pixel(i))
}
