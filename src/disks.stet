// Turns the centers in the depth buffer into dots.
//
// Of the points whose centers share a pixel, the nearest has the largest dot, and so hides the
// others completely. Stamping only that one, once the scan has ended, makes the same picture as
// stamping every point would, and the work no longer depends on how many points there were.
import ./camera { Camera }
import ./image { Image }
import ./sample { Sample }

// One thread stamps this many rows at a time, which stay in its cache.
const band_rows = 32

// A dot covers each pixel whose distance from the center pixel is no more than its radius.
pub fn stamp(centers: [Sample], camera: Camera) -> Image {
  require centers.size == camera.buffer_width() * camera.buffer_height()

  width = camera.frame.width
  var samples = List<Sample>.filled(width * camera.frame.height, sample.empty)
  samples.parallel_chunks(band_rows * width, (start, edit band) => {
    stamp_band(edit band, start / width, centers, camera)
  })

  Image { frame: camera.frame, samples }
}

// `band` is the picture's rows from `top` on. Its dots are centered up to a margin outside it.
fn stamp_band(edit band: [Sample], top: Int, centers: [Sample], camera: Camera) {
  (width, margin) = (camera.frame.width, camera.dots.max_radius)
  for y in -margin..band.size / width + margin {
    for column, center in centers.chunk(top + y + margin, camera.buffer_width()) {
      if center == sample.empty { continue }
      radius = camera.dot_radius(F64(sample.depth(center)))
      stamp_disk(edit band, width, column - margin, y, radius, center)
    }
  }
}

// Stamps the part of a disk that's inside the band.
inline fn stamp_disk(edit band: [Sample], width: Int, x: Int, y: Int, radius: F64, dot: Sample) {
  reach = radius.to_int() else panic("a dot's radius is finite")
  squared = (radius * radius).to_int() else panic("a dot's radius is small")
  for row in max(y - reach, 0)..min(y + reach + 1, band.size / width) {
    half = (squared - (row - y) * (row - y)).isqrt()
    for column in max(x - half, 0)..min(x + half + 1, width) {
      band[row * width + column] = min(band[row * width + column], dot)
    }
  }
}
