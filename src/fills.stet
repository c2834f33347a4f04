// What's to be filled in on a strip of the picture, as its pixels are settled.
import ./depth_buffer { Hit }
import ./flood_theory { Window, is_level, is_open }
import ./gaps { is_in_pinhole, is_pinhole }
import ./image { Image, Pixel, band_rows }
import ./sample { Sample }

pub type Gap = Int where 0 <= it <= 65_535
pub type Jump = F64 where 0.0 <= it <= 1e9

// `max_gap` is in pixels. `min_jump` is how many metres behind a surface its background starts.
pub data Limits { max_gap: Gap, min_jump: Jump }

// The rows `top..end`, which are whole bands apart from the picture's last.
pub data Strip { top: Size, end: Size, limits: Limits } where top % band_rows == 0

// A gap that holds one of the strip's pixels and reaches the first or the last of these rows is
// too wide.
pub fn Strip.window(self, measured: Image) -> Window {
  max_gap = @limits.max_gap
  Window {
    top: max(@top - max_gap, 0),
    bottom: max(min(@end + max_gap, measured.frame.height) - 1, 0),
    max_gap,
  }
}

pub inline fn is_background(pixel: Sample, surface: Sample, min_jump: F64) -> Bool {
  F64(sample.depth(surface)) + min_jump < F64(sample.depth(pixel))
}

// Whether the pixel is in a pinhole with this rim and in none with a nearer one, and is background.
pub spec fn is_due(measured: Image, limits: Limits, pixel: Pixel, fill: Sample) -> Bool {
  opaque
  is_background(measured.sample_at(pixel), fill, limits.min_jump)
    and fill < measured.sample_at(pixel)
    and is_in_pinhole(measured, pixel, fill, limits.max_gap)
    and every hole: List<Pixel>, rim: Sample {
      if is_pinhole(measured, hole, rim, limits.max_gap) and hole.has(pixel) { fill <= rim }
    }
}

// Whether the pixel is the background of some pinhole.
pub spec fn needs_fill(measured: Image, limits: Limits, pixel: Pixel) -> Bool {
  opaque
  any hole: List<Pixel>, rim: Sample {
    is_pinhole(measured, hole, rim, limits.max_gap)
      and hole.has(pixel)
      and is_background(measured.sample_at(pixel), rim, limits.min_jump)
  }
}

// Whether each of one band's fills is due.
pub spec fn are_due(measured: Image, limits: Limits, band: Int, fills: [Hit]) -> Bool {
  opaque
  every fill in fills {
    every pixel: Pixel {
      if measured.frame.has(pixel)
          and pixel.y / band_rows == band
          and measured.frame.cell_of(pixel) == fill.cell {
        is_due(measured, limits, pixel, fill.sample)
      }
    }
  }
}

// Whether the fills of the pixel's band have one for it, if it needs one.
pub spec fn is_served(measured: Image, limits: Limits, pixel: Pixel, fills: [Hit]) -> Bool {
  if needs_fill(measured, limits, pixel) {
    any fill in fills { fill.cell == measured.frame.cell_of(pixel) }
  }
}

pub spec fn Strip.are_due(self, measured: Image, fills: [List<Hit>]) -> Bool {
  every band in 0..fills.size {
    are_due(measured, @limits, @top / band_rows + band, fills[band])
  }
}

pub spec fn Strip.is_served(self, measured: Image, pixel: Pixel, fills: [List<Hit>]) -> Bool {
  opaque
  if @top <= pixel.y < @end {
    is_served(measured, @limits, pixel, fills.get((pixel.y - @top) / band_rows) else [])
  }
}

// Adds the pixel to its band's fills, if it's in the strip and far enough behind `level`.
pub inline fn Strip.add(
  self,
  measured: Image,
  pixel: Pixel,
  level: Sample,
  edit fills: [List<Hit>],
) {
  proved require is_level(measured, @window(measured), pixel, level)
  proved require @are_due(measured, fills)
  claim fills.size == old fills.size
  claim @are_due(measured, fills)
  claim @is_served(measured, pixel, fills)
  claim every other: Pixel {
    if @is_served(measured, other, old fills) { @is_served(measured, other, fills) }
  }

  (x, y) = (Int(pixel.x), Int(pixel.y))
  own = measured.at(x, y)
  proof if @top <= y < @end { settles(self, measured, pixel, level) }
  if @top <= y < @end and level < own and is_background(own, level, @limits.min_jump) {
    cell = y % band_rows * measured.frame.width + x
    band = (y - @top) / band_rows

    fills[band].push(Hit { cell, sample: level })
  }
}

// A pixel's level in the strip's window is its level in the whole picture.
proof fn settles(strip: Strip, measured: Image, pixel: Pixel, level: Sample) {
  spec (own, limits) = (measured.sample_at(pixel), strip.limits)

  require strip.top <= pixel.y < strip.end, is_level(measured, strip.window(measured), pixel, level)

  claim if level < own and is_background(own, level, limits.min_jump) {
    is_due(measured, limits, pixel, level) and measured.frame.has(pixel)
  } else {
    not needs_fill(measured, limits, pixel)
  }

  prove every hole: List<Pixel>, rim: Sample {
    if is_pinhole(measured, hole, rim, limits.max_gap) and hole.has(pixel) {
      level <= rim and measured.frame.has(pixel)
    }
  }

  prove every rim: Sample {
    if level <= rim and is_background(own, rim, limits.min_jump) {
      level < own and is_background(own, level, limits.min_jump)
    }
  } by {
    nearer_surface(own, rim, level, limits.min_jump)
  }
}

pub proof fn nearer_surface(own: Sample, surface: Sample, nearer: Sample, min_jump: Jump) {
  require nearer <= surface, is_background(own, surface, min_jump)
  claim surface < own, is_background(own, nearer, min_jump)

  sample.smaller_is_no_deeper(nearer, surface)
  prove sample.depth(surface) <= F32.max_value()
}
