// What a gap is, in the terms that the claims use.
import ./image { Frame, Image }

// Whether nothing is nearer than `level` along a walk that's too wide to fill. A walk may double
// back, so one can cover a gap of any shape.
pub spec fn is_wide_gap(measured: Image, walk: [Size], level: Int, max_gap: Int) -> Bool {
  every pixel in walk { pixel < measured.size() and measured.pixel(pixel) >= level }
    and every step in 1..walk.size { touches(measured.frame, walk[step - 1], walk[step]) }
    and not is_narrow(measured.frame, walk, max_gap)
}

// Whether `hole` is narrow enough to fill, and nothing on its rim is farther than `rim`.
pub spec fn is_pinhole(measured: Image, hole: [Size], rim: Int, max_gap: Int) -> Bool {
  is_narrow(measured.frame, hole, max_gap) and every pixel in hole {
    pixel < measured.size() and every other in 0..measured.size() {
      if touches(measured.frame, pixel, other) { hole.has(other) or measured.pixel(other) <= rim }
    }
  }
}

// Whether the pixels keep off the picture's edge, and span at most `max_gap` columns and rows.
spec fn is_narrow(frame: Frame, pixels: [Size], max_gap: Int) -> Bool {
  every a in pixels {
    0 < frame.column(a) < frame.width - 1
      and 0 < frame.row(a) < frame.height - 1
      and every b in pixels {
        frame.column(b) - frame.column(a) < max_gap and frame.row(b) - frame.row(a) < max_gap
      }
  }
}

// Pixels touch by their sides or their corners.
spec fn touches(frame: Frame, a: Size, b: Size) -> Bool {
  -1 <= frame.column(a) - frame.column(b) <= 1 and -1 <= frame.row(a) - frame.row(b) <= 1
}
