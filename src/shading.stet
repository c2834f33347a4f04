// Colors an image by height, and darkens the far side of each sudden change in depth.
import ./camera { Camera }
import ./heights { Heights }
import ./image { Image }
import ./sample { Sample }

type Color = [F64; 3]

pub const background: Color = [16.0, 20.0, 32.0]

// The color of a point that has no height.
pub const gray: Color = [128.0, 128.0, 128.0]

// From bare earth, through shrubs and mid-story, to the canopy and the crowns that rise above it.
pub const ramp: [Color; 9] = [
  [164.0, 120.0, 88.0],
  [72.0, 156.0, 96.0],
  [44.0, 160.0, 160.0],
  [64.0, 180.0, 132.0],
  [96.0, 194.0, 104.0],
  [146.0, 210.0, 90.0],
  [196.0, 224.0, 88.0],
  [236.0, 232.0, 120.0],
  [255.0, 244.0, 190.0],
]

// A step in depth of this many times its width counts as half of an edge. Gentler ones are mostly
// the slope of one surface.
pub const half_edge = 24.0

// Deep shadow keeps this much light, so that a point that's seen through a gap isn't taken for sky.
pub const min_light = 0.2

// Each neighbor's place and distance. The adjacent ones draw a sharp outline, and the others a soft
// shadow, which sets a whole crown off from the one behind it.
const neighbors: [(Int, Int, F64); 12] = [
  (-1, 0, 1.0),
  (1, 0, 1.0),
  (0, -1, 1.0),
  (0, 1, 1.0),
  (-2, -2, 3.0),
  (2, -2, 3.0),
  (-2, 2, 3.0),
  (2, 2, 3.0),
  (-6, 0, 6.0),
  (6, 0, 6.0),
  (0, -6, 6.0),
  (0, 6, 6.0),
]

// Returns a pixel's red, green and blue. A `strength` of 0 darkens nothing. The painter has a
// vector version of this, which has to change with it.
pub fn shade(
  image: Image,
  x: Int,
  y: Int,
  camera: Camera,
  heights: Heights,
  strength: F64,
) -> [u8; 3] {
  color = color_of(image.at(x, y), heights)
  light = light_at(image, x, y, camera, strength)
  var pixel = [u8(0); 3]
  for channel in 0..3 {
    pixel[channel] = u8((color[channel] * light + 0.5).to_int_clamped(0, 255))
  }

  pixel
}

inline fn color_of(seen: Sample, heights: Heights) -> Color {
  if seen == sample.empty { return background }
  if sample.height(seen).is_nan() { return gray }
  span = heights.high - heights.low
  share = if span > 0.0 { (F64(sample.height(seen)) - heights.low) / span } else { 0.5 }
  place = share.clamp(0.0, 1.0) * F64(ramp.size - 1)
  below = place.to_int_clamped(0, ramp.size - 2)
  mix = place - F64(below)
  var color = ramp[below]
  for channel in 0..3 {
    color[channel] = color[channel] * (1.0 - mix) + ramp[below + 1][channel] * mix
  }

  color
}

// Eye-dome lighting: each neighbor that's in front of the pixel takes away some of its light.
inline fn light_at(image: Image, x: Int, y: Int, camera: Camera, strength: F64) -> F64 {
  depth = F64(sample.depth(image.at(x, y)))
  var edges = 0.0
  for (dx, dy, distance) in neighbors {
    other = F64(sample.depth(image.at(x + dx, y + dy)))
    if other < depth {
      // This runs from 0 for no step to 1 for an infinite one, as from a leaf to the sky.
      half = half_edge * distance * camera.pixel_size(other)
      edges += 1.0 - half / (half + (depth - other))
    }
  }

  min_light + (1.0 - min_light) / (1.0 + strength * edges / 2.0)
}
