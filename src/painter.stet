// Shades whole rows with vectors, and gives exactly the colors that `shading.shade` does.
//
// It works in single precision, which puts a channel within 0.0003 of its true value. That's enough
// to round it, unless it's close to a half, and those few pixels are left to `shading.shade`.
import masks
import ./camera { Camera }
import ./heights { Heights }
import ./image { Image }
import ./sample { Sample }
import ./shading { background, gray, half_edge, min_light, ramp }

const lanes = 16

// How close to a half a channel has to be to be in doubt.
const doubt: F32 = 0.0005

// How far away the farthest neighbor is, and so how many rows one row's light depends on.
const reach = 6
const kept_rows = 2 * reach + 1

// While depths and settings are in this range, nothing here overflows or loses digits near 0.
const small = 1e-4
const large = 1e6

// Stands for the depth of an empty pixel. It's as good as infinite, but its square is finite.
const sky: F32 = 1e16

// The numbers that are the same for every pixel. A neighbor at a distance of 1 makes half an edge
// with a step of `edge_base + edge_slope * depth`. `low` and `low_rest` add up to the ramp's start.
data Settings {
  edge_base: F32,
  edge_slope: F32,
  half_strength: F32,
  low: F32,
  low_rest: F32,
  colors_per_metre: F32,
}

// The depths of the latest rows that were read, each with `lanes` empty pixels at both ends.
type RecentRows { stride: Size, min_depth: F32, depths: List<F32>, last_unusual_row: Int }

// Passes on red, green and blue bytes for each of the rows `top..end`.
pub fn paint(
  image: Image,
  top: Size,
  end: Size,
  camera: Camera,
  heights: Heights,
  strength: F64,
  use: fn([u8]),
) {
  width = image.frame.width
  settings = Settings.of(camera, heights, strength)
  stride = width + 2 * lanes

  // In perspective, the step that makes an edge shrinks to nothing at the eye.
  min_depth = if camera.pixel_size(0.0) > 0.0 { 0.0 } else { F32(small) }
  var recent = RecentRows {
    stride,
    min_depth,
    depths: List.filled(kept_rows * stride, sky),
    last_unusual_row: top - kept_rows,
  }

  for y in top - reach..top + reach { recent.read(image, y) }

  var pixels = List<u8>.filled(3 * width + 1, 0)
  var doubts = List<u16>.filled(width.ceil_div(lanes), 0)
  for y in top..end {
    recent.read(image, y + reach)
    doubts.fill(0xffff)
    if settings is some(usual) and recent.last_unusual_row < y - reach {
      estimate(image.row(y), y, recent, usual, edit pixels, edit doubts)
    }

    for group, bits in doubts {
      var rest = u64(bits)
      while rest != 0 {
        x = lanes * group + masks.first_set_bit(rest)
        if x >= width { break }
        pixels.chunk(x, 3).copy_from(shading.shade(image, x, y, camera, heights, strength))
        rest = masks.clear_first_set_bit(rest)
      }
    }

    use(pixels[..3 * width])
  }
}

// Returns none if single precision wouldn't do.
fn Settings.of(camera: Camera, heights: Heights, strength: F64) -> Settings? {
  base = half_edge * camera.pixel_size(0.0)
  at_one_metre = half_edge * camera.pixel_size(1.0)
  span = heights.high - heights.low
  is_usual = small <= at_one_metre <= 100.0
    and small <= span <= large
    and heights.low.abs() <= large * span
    and strength <= 1000.0
  if not is_usual { return none }
  Settings {
    edge_base: F32(base),
    edge_slope: F32(at_one_metre - base),
    half_strength: F32(strength / 2.0),
    low: F32(heights.low),
    low_rest: F32(heights.low - F64(F32(heights.low))),
    colors_per_metre: F32(F64(ramp.size - 1) / span),
  }
}

inline fn RecentRows.row(self, y: Int) -> edit [F32] {
  @depths.chunk(y.floor_mod(kept_rows), @stride)
}

fn RecentRows.read(edit self, image: Image, y: Int) {
  if not 0 <= y < image.frame.height {
    @row(y).fill(sky)
  } else if not read_depths(
    image.row(y),
    @min_depth,
    edit @row(y)[lanes..lanes + image.frame.width],
  ) {
    @last_unusual_row = y
  }
}

// Returns whether they're all in the usual range.
simd fn read_depths(samples: [Sample], min_depth: F32, edit depths: [F32]) -> Bool {
  require depths.size == samples.size

  var unusual: u32 = 0
  for x in 0..samples.size {
    depth = sample.depth(samples[x])
    is_empty = depth == F32.infinity()
    unusual |= if (depth < min_depth) | ((depth > F32(large)) & (not is_empty)) { 1 } else { 0 }
    depths[x] = if is_empty { sky } else { depth }
  }

  unusual == 0
}

// Paints each whole group of pixels in a row, and leaves a bit in `doubts` for each that may be
// wrong.
simd fn estimate(
  samples: [Sample],
  y: Int,
  recent: RecentRows,
  settings: Settings,
  edit pixels: [u8],
  edit doubts: [u16],
) {
  (far_above, above, just_above) = (recent.row(y - 6), recent.row(y - 2), recent.row(y - 1))
  (far_below, below, just_below) = (recent.row(y + 6), recent.row(y + 2), recent.row(y + 1))
  level = recent.row(y)
  for group in 0..samples.size / lanes {
    (first, x) = (lanes * group, lanes * group + lanes)
    own = level[x..x + lanes]
    var edges = [F32(0); lanes]
    add_edges(edit edges, own, level[x - 1..], level[x + 1..], 1.0, settings)
    add_edges(edit edges, own, just_above[x..], just_below[x..], 1.0, settings)
    add_edges(edit edges, own, above[x - 2..], above[x + 2..], 3.0, settings)
    add_edges(edit edges, own, below[x - 2..], below[x + 2..], 3.0, settings)
    add_edges(edit edges, own, level[x - 6..], level[x + 6..], 6.0, settings)
    add_edges(edit edges, own, far_above[x..], far_below[x..], 6.0, settings)

    var light = [F32(0); lanes], mix = [F32(0); lanes], step = [u32(0); lanes]
    var heights = [F32(0); lanes]
    for k in 0..lanes {
      light[k] = F32(min_light) + F32(1.0 - min_light) / (1.0 + settings.half_strength * edges[k])
    }

    for k in 0..lanes {
      heights[k] = sample.height(samples[first + k])
      above_low = heights[k] - settings.low - settings.low_rest
      place = at_least_zero(above_low * settings.colors_per_metre)
      step[k] = u32(place.to_int_clamped(0, 7))
      mix[k] = (if place < 8.0 { place } else { 8.0 }) - F32(i32.wrap(step[k]))
    }

    var colors = [u32(0); lanes], margin = [F32(0); lanes]
    add_channel(edit colors, edit margin, 0, own, heights, step, mix, light)
    add_channel(edit colors, edit margin, 1, own, heights, step, mix, light)
    add_channel(edit colors, edit margin, 2, own, heights, step, mix, light)
    doubts[group] = masks.bitmask_x16(k => margin[k] > 0.5 - doubt)

    edit out = pixels[3 * first..3 * first + 3 * lanes + 1]
    for k in 0..lanes { out.store_le32(3 * k, colors[k]) }
  }
}

// Adds two neighbors' shares of an edge as one fraction, since a division is slow.
inline fn add_edges(
  edit edges: [F32; lanes],
  own: [F32],
  a: [F32],
  b: [F32],
  distance: F32,
  settings: Settings,
) {
  require own.size == lanes, a.size >= lanes, b.size >= lanes

  (base, slope) = (distance * settings.edge_base, distance * settings.edge_slope)
  for k in 0..lanes {
    (step_a, step_b) = (at_least_zero(own[k] - a[k]), at_least_zero(own[k] - b[k]))
    (whole_a, whole_b) = (a[k] * slope + base + step_a, b[k] * slope + base + step_b)
    edges[k] += (step_a * whole_b + step_b * whole_a) / (whole_a * whole_b)
  }
}

// Each channel at the start of each of the ramp's steps, and how much it rises in that step.
const starts = [channel_steps(0, 1.0, 0.0), channel_steps(1, 1.0, 0.0), channel_steps(2, 1.0, 0.0)]

const rises = [
  channel_steps(0, -1.0, 1.0),
  channel_steps(1, -1.0, 1.0),
  channel_steps(2, -1.0, 1.0),
]

fn channel_steps(channel: Int, start_weight: F64, end_weight: F64) -> [F32; 8] {
  var steps = [F32(0); 8]
  for i in 0..8 {
    steps[i] = F32(start_weight * ramp[i][channel] + end_weight * ramp[i + 1][channel])
  }

  steps
}

// `margin` is the most that rounding has moved any of a pixel's channels.
inline fn add_channel(
  edit colors: [u32; lanes],
  edit margin: [F32; lanes],
  channel: Int,
  depths: [F32],
  heights: [F32; lanes],
  step: [u32; lanes],
  mix: [F32; lanes],
  light: [F32; lanes],
) {
  (start, rise, empty) = (starts[channel], rises[channel], F32(background[channel]))
  for k in 0..lanes {
    on_ramp = start[step[k] & 7] + rise[step[k] & 7] * mix[k]
    color = if heights[k].is_nan() { F32(gray[channel]) } else { on_ramp }
    lit = (if depths[k] == sky { empty } else { color }) * light[k]
    rounded = i32((lit + 0.5).to_int_clamped(0, 255))
    moved = (lit - F32(rounded)).abs()
    margin[k] = if moved > margin[k] { moved } else { margin[k] }
    colors[k] |= u32(rounded) << (8 * channel)
  }
}

// An empty or gray pixel's height is NaN, which this makes 0.
inline fn at_least_zero(number: F32) -> F32 {
  if number > 0.0 { number } else { 0.0 }
}
