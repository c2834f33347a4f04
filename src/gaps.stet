// What a gap is, in the terms that the claims use.
import ./image { Frame, Image, Pixel }
import ./sample { Sample }

// Whether nothing is nearer than `level` along a walk that's too wide to fill. A walk may double
// back, so one can cover a gap of any shape.
pub spec fn is_wide_gap(measured: Image, walk: [Pixel], level: Int, max_gap: Int) -> Bool {
  every pixel in walk {
    measured.frame.has(pixel) and measured.sample_at(pixel) >= level
  }
    and every step in 1..walk.size { touches(walk[step - 1], walk[step]) }
    and not is_narrow(measured.frame, walk, max_gap)
}

// Whether `hole` is narrow enough to fill, and nothing on its rim is farther than `rim`.
pub spec fn is_pinhole(measured: Image, hole: [Pixel], rim: Int, max_gap: Int) -> Bool {
  opaque
  is_narrow(measured.frame, hole, max_gap) and every other: Pixel {
    if is_on_rim(hole, other) { measured.sample_at(other) <= rim }
  }
}

pub spec fn is_on_rim(hole: [Pixel], other: Pixel) -> Bool {
  not hole.has(other) and any pixel in hole { touches(pixel, other) }
}

// Whether the pixels keep off the picture's edge, and span at most `max_gap` columns and rows.
pub spec fn is_narrow(frame: Frame, pixels: [Pixel], max_gap: Int) -> Bool {
  every a in pixels {
    0 < a.x < frame.width - 1
      and 0 < a.y < frame.height - 1
      and every b in pixels { b.x - a.x < max_gap and b.y - a.y < max_gap }
  }
}

// Pixels touch by their sides or their corners.
pub spec fn touches(a: Pixel, b: Pixel) -> Bool { -1 <= a.x - b.x <= 1 and -1 <= a.y - b.y <= 1 }

// Whether a sample is more than `min_jump` metres behind a surface.
pub spec fn is_behind(seen: Sample, surface: Sample, min_jump: F64) -> Bool {
  F64(sample.depth(seen)) > F64(sample.depth(surface)) + min_jump
}

// Whether the pixel is in some pinhole that has nothing farther than `rim` on its rim.
pub spec fn is_in_pinhole(measured: Image, pixel: Pixel, rim: Sample, max_gap: Int) -> Bool {
  opaque
  any hole: List<Pixel> { is_pinhole(measured, hole, rim, max_gap) and hole.has(pixel) }
}

// Whether `fill` is the farthest sample on the rim of a pinhole that holds the pixel. It says that
// of every such pinhole, so no stray pixels can be counted in to reach a sample from elsewhere.
pub spec fn is_from_rim(measured: Image, pixel: Pixel, fill: Sample, max_gap: Int) -> Bool {
  is_in_pinhole(measured, pixel, fill, max_gap) and every hole: List<Pixel> {
    if is_pinhole(measured, hole, fill, max_gap) and hole.has(pixel) {
      any other: Pixel { is_on_rim(hole, other) and measured.sample_at(other) == fill }
    }
  }
}

// The only way out of a pinhole is over its rim.
pub proof fn stays_inside(
  measured: Image,
  hole: [Pixel],
  rim: Int,
  max_gap: Int,
  from: Pixel,
  to: Pixel,
) {
  require is_pinhole(measured, hole, rim, max_gap), hole.has(from), touches(from, to)
  claim hole.has(to) or measured.sample_at(to) <= rim
}
