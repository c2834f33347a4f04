// From what's due to each pixel, to the rules about whole gaps.
part of pinholes

spec fn is_band_done(measured: Image, limits: Limits, band: Int, found: [Hit]) -> Bool {
  fills.are_due(measured, limits, band, found) and every pixel: Pixel {
    if measured.frame.has(pixel) and pixel.y / band_rows == band {
      fills.is_served(measured, limits, pixel, found)
    }
  }
}

spec fn is_strip_done(measured: Image, strip: Strip, found: [List<Hit>]) -> Bool {
  found.size == (strip.end - strip.top).ceil_div(band_rows)
    and strip.are_due(measured, found)
    and every pixel: Pixel {
      if measured.frame.has(pixel) { strip.is_served(measured, pixel, found) }
    }
}

// Whether the pixel has what's due to it, or else is as it was and needs no fill.
spec fn is_closed(before: Image, after: Image, limits: Limits, pixel: Pixel) -> Bool {
  fills.is_due(before, limits, pixel, after.sample_at(pixel))
    or after.sample_at(pixel) == before.sample_at(pixel)
      and not (before.frame.has(pixel) and fills.needs_fill(before, limits, pixel))
}

proof fn strip_has_bands(measured: Image, strip: Strip, found: [List<Hit>]) {
  require is_strip_done(measured, strip, found)
  require strip.end % band_rows == 0 or strip.end == measured.frame.height
  claim every k in 0..found.size {
    is_band_done(measured, strip.limits, strip.top / band_rows + k, found[k])
  }
}

proof fn fills_as_found(before: Image, after: Image, limits: Limits, found: [Hit], pixel: Pixel) {
  spec band = pixel.y / band_rows

  require after.frame == before.frame, before.frame.has(pixel)
  require is_filled_by(before.bands[band], after.bands[band], found)
  require is_band_done(before, limits, band, found)

  claim is_closed(before, after, limits, pixel)
}

proof fn closes_pinholes(before: Image, after: Image, limits: Limits) {
  require every pixel: Pixel { is_closed(before, after, limits, pixel) }
  claim every hole: List<Pixel>, rim: Sample {
    if gaps.is_pinhole(before, hole, rim, limits.max_gap) {
      every pixel in hole {
        if is_background(before.sample_at(pixel), rim, limits.min_jump) {
          after.sample_at(pixel) <= rim
        }
      }
    }
  }
}

proof fn spares_wide_gaps(before: Image, after: Image, limits: Limits) {
  require every pixel: Pixel { is_closed(before, after, limits, pixel) }
  claim every walk: List<Pixel>, level: Int {
    if gaps.is_wide_gap(before, walk, level, limits.max_gap) {
      every pixel in walk { after.sample_at(pixel) >= level }
    }
  } by {
    prove every k in 0..walk.size { after.sample_at(walk[k]) >= level } by {
      shown = after.sample_at(walk[k])
      prove every hole: List<Pixel> {
        if gaps.is_pinhole(before, hole, shown, limits.max_gap) and hole.has(walk[k]) {
          shown >= level
        }
      } by {
        crosses_the_rim(before, hole, shown, limits.max_gap, walk, level, k)
      }
    }
  }
}

// A walk that's too wide for a pinhole, and has a pixel in it, has to cross its rim.
proof fn crosses_the_rim(
  measured: Image,
  hole: [Pixel],
  rim: Int,
  max_gap: Int,
  walk: [Pixel],
  level: Int,
  inside: Int,
) {
  require gaps.is_pinhole(measured, hole, rim, max_gap),
    gaps.is_wide_gap(measured, walk, level, max_gap)
  require 0 <= inside < walk.size, hole.has(walk[inside])
  claim rim >= level

  if rim < level {
    prove every k in 1..walk.size { hole.has(walk[k]) == hole.has(walk[k - 1]) }
  }
}

// If no pixel on a rim had the fill's sample, the pinhole would have a nearer rim.
proof fn fills_from_rims(before: Image, after: Image, limits: Limits) {
  require every pixel: Pixel { is_closed(before, after, limits, pixel) }
  claim every pixel: Pixel {
    (own, shown) = (before.sample_at(pixel), after.sample_at(pixel))
    if shown != own {
      is_background(own, shown, limits.min_jump)
        and gaps.is_from_rim(before, pixel, shown, limits.max_gap)
    }
  } by {
    shown = after.sample_at(pixel)
    prove every hole: List<Pixel> {
      if gaps.is_pinhole(before, hole, shown, limits.max_gap) and hole.has(pixel) {
        any other: Pixel {
          gaps.is_on_rim(hole, other) and before.sample_at(other) == shown
        }
      }
    } by {
      if shown > 0 {
        unfold gaps.is_pinhole(before, hole, shown - 1, limits.max_gap)
      } else {
        has_a_rim(before.frame, hole, limits.max_gap, pixel)
      }
    }
  }
}

proof fn has_a_rim(frame: image.Frame, hole: [Pixel], max_gap: Int, pixel: Pixel) {
  require gaps.is_narrow(frame, hole, max_gap), hole.has(pixel)
  decreases pixel.x
  claim any other: Pixel { gaps.is_on_rim(hole, other) }

  left = Pixel { x: pixel.x - 1, y: pixel.y }
  if hole.has(left) { has_a_rim(frame, hole, max_gap, left) }
}
