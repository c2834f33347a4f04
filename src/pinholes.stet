// Closes the small holes in a surface through which the background, or nothing, shows.
//
// Each gap is judged whole, and on the measured image, so one fill never leads to another.
import parallel
import ./depth_buffer { Hit, band_rows }
import ./flood { Flood }
import ./gaps
import ./image { Image }
import ./sample { Sample }
import ./suspects

pub type Gap = Int where 0 <= it <= 65_535

// `max_gap` is in pixels. `min_jump` is how many metres behind a surface its background starts.
pub data Limits { max_gap: Gap, min_jump: F64 }

// `mask` is true for each pixel of `image` that doesn't show a measurement.
pub data Closed { image: Image, mask: List<Bool> }

pub fn close(measured: Image, limits: Limits) -> Closed {
  claim result.image.frame == measured.frame and result.mask.size == measured.samples.size

  // The mask marks every pixel that was changed, and no other.
  claim every i in 0..measured.samples.size {
    result.mask[i] == (result.image.samples[i] != measured.samples[i])
  }

  // No part of a gap that's wider than the limit is brought forward to its rim, whatever its shape.
  tested claim every walk: List<Size>, level: Int {
    if gaps.is_wide_gap(measured, walk, level, limits.max_gap) {
      every pixel in walk { result.image.samples[pixel] >= level }
    }
  }

  // Every pinhole within the limit is closed.
  tested claim every hole: List<Size>, rim: Sample {
    if gaps.is_pinhole(measured, hole, rim, limits.max_gap) {
      every pixel in hole {
        if is_background(measured.samples[pixel], rim, limits.min_jump) {
          result.image.samples[pixel] <= rim
        }
      }
    }
  }

  // A pixel is only ever replaced by something nearer.
  claim every i in 0..measured.samples.size { result.image.samples[i] <= measured.samples[i] }

  var samples = copy measured.samples
  for band, fills in find_fills(measured, limits) {
    for fill in fills {
      edit own = samples[band * band_rows * measured.frame.width + fill.cell]
      own = min(own, fill.sample)
    }
  }

  mask = List.filled_by(samples.size, i => samples[i] != measured.samples[i])
  Closed { image: Image { frame: measured.frame, samples }, mask }
}

// Returns what to fill in, for each band.
fn find_fills(measured: Image, limits: Limits) -> List<List<Hit>> {
  height = measured.frame.height
  if limits.max_gap == 0 { return List.filled(height.ceil_div(band_rows), List<Hit>()) }

  // A strip's floods reach up to the limit beyond it, so thinner strips would repeat much work.
  rows = max(4 * (limits.max_gap + 1), 64).round_up(band_rows)
  var fills = List<List<Hit>>()
  strips = parallel.filled_by(height.ceil_div(rows), strip => {
    fills_in_strip(measured, strip * rows, min((strip + 1) * rows, height), limits)
  })

  for strip in take strips { fills.append(strip) }
  fills
}

fn fills_in_strip(measured: Image, top: Size, end: Size, limits: Limits) -> List<List<Hit>> {
  (max_gap, min_jump) = (limits.max_gap, limits.min_jump)
  bottom = min(end + max_gap, measured.frame.height) - 1
  var water = Flood.new(measured, max(top - max_gap, 0), bottom, max_gap)
  var fills = List.filled((end - top).ceil_div(band_rows), List<Hit>())
  suspects.find(measured, top, end, max_gap, min_jump, suspect => {
    water.settle(measured, suspect, (pixel, rim) => {
      (x, y) = (Int(pixel.x), Int(pixel.y))
      own = measured.at(x, y)
      if top <= y < end and rim < own and is_background(own, rim, min_jump) {
        cell = y % band_rows * measured.frame.width + x
        fills[(y - top) / band_rows].push(Hit { cell, sample: rim })
      }
    })
  })

  fills
}

inline fn is_background(pixel: Sample, surface: Sample, min_jump: F64) -> Bool {
  F64(sample.depth(surface)) + min_jump < F64(sample.depth(pixel))
}
