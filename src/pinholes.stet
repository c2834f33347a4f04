// Closes the small holes in a surface through which the background, or nothing, shows.
//
// Each gap is judged whole, and on the measured image, so one fill never leads to another.
import parallel
import ./depth_buffer { Hit }
import ./flood { Flood }
import ./gaps
import ./image { Image, Pixel, band_rows }
import ./sample { Sample }
import ./suspects

pub type Gap = Int where 0 <= it <= 65_535

// `max_gap` is in pixels. `min_jump` is how many metres behind a surface its background starts.
pub data Limits { max_gap: Gap, min_jump: F64 }

// For each band, `mask` lists the cells that don't show a measurement.
pub data Closed { image: Image, mask: List<List<Size>> }

pub fn close(take measured: Image, limits: Limits) -> Closed {
  claim result.image.frame == (old measured).frame and result.image.blank == (old measured).blank
  claim result.image.bands.size == (old measured).bands.size == result.mask.size
  claim every band in 0..result.mask.size {
    is_filled_as_marked((old measured).bands[band], result.image.bands[band], result.mask[band])
  }

  // No part of a gap that's wider than the limit is brought forward to its rim, whatever its shape.
  tested claim every walk: List<Pixel>, level: Int {
    if gaps.is_wide_gap(old measured, walk, level, limits.max_gap) {
      every pixel in walk { result.image.sample_at(pixel) >= level }
    }
  }

  // Every pinhole within the limit is closed.
  tested claim every hole: List<Pixel>, rim: Sample {
    if gaps.is_pinhole(old measured, hole, rim, limits.max_gap) {
      every pixel in hole {
        if is_background((old measured).sample_at(pixel), rim, limits.min_jump) {
          result.image.sample_at(pixel) <= rim
        }
      }
    }
  }

  fills = find_fills(measured, limits)
  var mask = List.filled(measured.bands.size, List<Size>())
  edit bands = measured.bands[..]
  parallel.each_index(bands.size, band => { mask[band] = fill_band(edit bands[band], fills[band]) })
  Closed { image: measured, mask }
}

// The marks are of every cell that was changed, and no other, and none was moved farther away.
spec fn is_filled_as_marked(before: [Sample], after: [Sample], marks: [Size]) -> Bool {
  after.size == before.size
    and every cell in marks { cell < before.size }
    and every cell in 0..before.size { marks.has(cell) == (after[cell] != before[cell]) }
    and every cell in 0..before.size { after[cell] <= before[cell] }
}

// Returns the cells that it changed.
fn fill_band(edit band: [Sample], fills: [Hit]) -> List<Size> {
  claim is_filled_as_marked(old band, band, result)

  var marks = List<Size>()
  for fill in fills {
    if fill.sample < band[fill.cell] {
      band[fill.cell] = fill.sample
      marks.push(fill.cell)
    }
  }

  marks
}

// Returns what to fill in, for each band.
fn find_fills(measured: Image, limits: Limits) -> List<List<Hit>> {
  height = measured.frame.height
  if limits.max_gap == 0 { return List.filled(height.ceil_div(band_rows), List<Hit>()) }

  // A strip's floods reach up to the limit beyond it, so thinner strips would repeat much work.
  rows = max(4 * (limits.max_gap + 1), 64).round_up(band_rows)
  var fills = List<List<Hit>>()
  strips = parallel.filled_by(height.ceil_div(rows), strip => {
    fills_in_strip(measured, strip * rows, min((strip + 1) * rows, height), limits)
  })

  for strip in take strips { fills.append(strip) }
  fills
}

fn fills_in_strip(measured: Image, top: Size, end: Size, limits: Limits) -> List<List<Hit>> {
  (max_gap, min_jump) = (limits.max_gap, limits.min_jump)
  bottom = min(end + max_gap, measured.frame.height) - 1
  var water = Flood.new(measured, max(top - max_gap, 0), bottom, max_gap)
  var fills = List.filled((end - top).ceil_div(band_rows), List<Hit>())
  suspects.find(measured, top, end, max_gap, min_jump, suspect => {
    water.settle(measured, suspect, (pixel, rim) => {
      (x, y) = (Int(pixel.x), Int(pixel.y))
      own = measured.at(x, y)
      if top <= y < end and rim < own and is_background(own, rim, min_jump) {
        cell = y % band_rows * measured.frame.width + x
        fills[(y - top) / band_rows].push(Hit { cell, sample: rim })
      }
    })
  })

  fills
}

inline fn is_background(pixel: Sample, surface: Sample, min_jump: F64) -> Bool {
  F64(sample.depth(surface)) + min_jump < F64(sample.depth(pixel))
}
