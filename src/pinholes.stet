// Closes the small holes in a surface through which the background, or nothing, shows.
//
// Each gap is judged whole, and on the measured image, so one fill never leads to another.
import ./flood
import ./gaps
import ./image { Image }
import ./sample { Sample }

pub type Gap = Int where 0 <= it <= 65_535

// `max_gap` is in pixels. `min_jump` is how many metres behind a surface its background starts.
pub data Limits { max_gap: Gap, min_jump: F64 }

// `mask` is true for each pixel of `image` that doesn't show a measurement.
pub data Closed { image: Image, mask: List<Bool> }

pub fn close(measured: Image, limits: Limits) -> Closed {
  claim result.image.frame == measured.frame and result.mask.size == measured.samples.size

  // The mask marks every pixel that was changed, and no other.
  claim every i in 0..measured.samples.size {
    result.mask[i] == (result.image.samples[i] != measured.samples[i])
  }

  // No part of a gap that's wider than the limit is brought forward to its rim, whatever its shape.
  tested claim every walk: List<Size>, level: Int {
    if gaps.is_wide_gap(measured, walk, level, limits.max_gap) {
      every pixel in walk { result.image.samples[pixel] >= level }
    }
  }

  // Every pinhole within the limit is closed.
  tested claim every hole: List<Size>, rim: Sample {
    if gaps.is_pinhole(measured, hole, rim, limits.max_gap) {
      every pixel in hole {
        if is_background(measured.samples[pixel], rim, limits.min_jump) {
          result.image.samples[pixel] <= rim
        }
      }
    }
  }

  // A pixel is only ever replaced by something nearer.
  claim every i in 0..measured.samples.size { result.image.samples[i] <= measured.samples[i] }

  var samples = flood.rims(measured, limits.max_gap)
  for i, own in measured.samples {
    is_filled = samples[i] < own and is_background(own, samples[i], limits.min_jump)
    if not is_filled { samples[i] = own }
  }

  mask = List.filled_by(samples.size, i => samples[i] != measured.samples[i])
  Closed { image: Image { frame: measured.frame, samples }, mask }
}

inline fn is_background(pixel: Sample, surface: Sample, min_jump: F64) -> Bool {
  F64(sample.depth(surface)) + min_jump < F64(sample.depth(pixel))
}
