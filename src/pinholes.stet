// Closes the small holes in a surface through which the background, or nothing, shows.
//
// Each gap is judged whole, and on the measured image, so one fill never leads to another.
part proofs/pinholes

import parallel
import ./depth_buffer { Hit }
import ./fills { Limits, Strip, is_background }
import ./flood { Flood }
import ./gaps
import ./image { Image, Pixel, band_rows }
import ./sample { Sample }
import ./suspects { Search, panel_width }

// For each band, `mask` lists the cells that don't show a measurement. Only proofs have `measured`,
// which is the image before it was closed.
pub type Closed {
  pub readonly image: Image,
  pub readonly mask: List<List<Size>>,
  pub readonly measured: ProofOnly<Image>,
}
  claim @image.frame == @measured.frame, @image.bands.size == @measured.bands.size == @mask.size
  claim every band in 0..@mask.size {
    is_filled_as_marked(@measured.bands[band], @image.bands[band], @mask[band])
  }

pub spec fn Closed.is_filled(self, pixel: Pixel) -> Bool {
  @image.sample_at(pixel) != @measured.sample_at(pixel)
}

// The mask's rows `top..end`, which are one band.
pub fn Closed.grays(self, top: Size, end: Size) -> List<u8> {
  require top % band_rows == 0, top < end <= min(top + band_rows, @image.frame.height)
  claim result.size == (end - top) * @image.frame.width
  claim every pixel: Pixel {
    if @image.frame.has(pixel) and top <= pixel.y < end {
      result[@image.frame.cell_of(pixel)] == if @is_filled(pixel) { 255 } else { 0 }
    }
  }

  marks = @mask[top / band_rows][..]
  var grays = List<u8>.filled((end - top) * @image.frame.width, 0)
  for done, cell in marks {
    invariant every k in 0..grays.size {
      grays[k] == if marks[..done].has(k) { 255 } else { 0 }
    }

    grays[cell] = 255
  }

  prove every pixel: Pixel {
    if @image.frame.has(pixel) and top <= pixel.y < end {
      @is_filled(pixel) == marks.has(@image.frame.cell_of(pixel))
        and @image.frame.cell_of(pixel) < grays.size
    }
  }

  grays
}

pub fn close(take measured: Image, limits: Limits) -> Closed {
  claim result.measured == old measured
  claim result.image.frame == (old measured).frame and result.image.blank == (old measured).blank
  claim result.image.bands.size == (old measured).bands.size == result.mask.size
  claim every band in 0..result.mask.size {
    is_filled_as_marked((old measured).bands[band], result.image.bands[band], result.mask[band])
  }

  // No part of a gap that's wider than the limit is brought forward to its rim, whatever its shape.
  claim every walk: List<Pixel>, level: Int {
    if gaps.is_wide_gap(old measured, walk, level, limits.max_gap) {
      every pixel in walk { result.image.sample_at(pixel) >= level }
    }
  }

  // A pixel only changes if it's in a pinhole, and is more than `min_jump` behind what it becomes.
  // That's the very sample of the farthest pixel on the pinhole's rim.
  claim every pixel: Pixel {
    (own, shown) = ((old measured).sample_at(pixel), result.image.sample_at(pixel))
    if shown != own {
      gaps.is_behind(own, shown, limits.min_jump)
        and gaps.is_from_rim(old measured, pixel, shown, limits.max_gap)
    }
  }

  // Every pinhole within the limit is closed.
  claim every hole: List<Pixel>, rim: Sample {
    if gaps.is_pinhole(old measured, hole, rim, limits.max_gap) {
      every pixel in hole {
        if gaps.is_behind((old measured).sample_at(pixel), rim, limits.min_jump) {
          result.image.sample_at(pixel) <= rim
        }
      }
    }
  }

  spec before = measured
  found = find_fills(measured, limits)
  var mask = List.filled(measured.bands.size, List<Size>())
  edit bands = measured.bands[..]
  parallel.each_index(bands.size, band => { mask[band] = fill_band(edit bands[band], found[band]) })

  prove every pixel: Pixel { is_closed(before, measured, limits, pixel) } by {
    if before.frame.has(pixel) {
      fills_as_found(before, measured, limits, found[pixel.y / band_rows], pixel)
    }
  }

  proof spares_wide_gaps(before, measured, limits)
  proof fills_from_rims(before, measured, limits)
  proof closes_pinholes(before, measured, limits)
  Closed { image: measured, mask, measured: proof_only(before) }
}

// The marks are of every cell that was changed, and no other, and none was moved farther away.
spec fn is_filled_as_marked(before: [Sample], after: [Sample], marks: [Size]) -> Bool {
  after.size == before.size
    and every cell in marks { cell < before.size }
    and every cell in 0..before.size { marks.has(cell) == (after[cell] != before[cell]) }
    and every cell in 0..before.size { after[cell] <= before[cell] }
}

// Each cell is as it was or has one of its fills, and is no farther than any of them.
spec fn is_filled_by(before: [Sample], after: [Sample], found: [Hit]) -> Bool {
  opaque
  after.size == before.size
    and every fill in found { fill.cell < after.size and after[fill.cell] <= fill.sample }
    and every cell in 0..before.size {
      after[cell] == before[cell] or found.has(Hit { cell, sample: after[cell] })
    }
}

// Returns the cells that it changed.
fn fill_band(edit band: [Sample], found: [Hit]) -> List<Size> {
  claim is_filled_as_marked(old band, band, result), is_filled_by(old band, band, found)

  var marks = List<Size>()
  for fill in found {
    if fill.sample < band[fill.cell] {
      band[fill.cell] = fill.sample
      marks.push(fill.cell)
    }
  }

  marks
}

// Returns what to fill in, for each band.
fn find_fills(measured: Image, limits: Limits) -> List<List<Hit>> {
  claim result.size == measured.bands.size
  claim every band in 0..result.size { is_band_done(measured, limits, band, result[band]) }

  height = measured.frame.height
  if limits.max_gap == 0 { return List.filled(height.ceil_div(band_rows), List<Hit>()) }

  // A strip's floods reach up to the limit beyond it, so thinner strips would repeat much work.
  rows = max(4 * (limits.max_gap + 1), 64).round_up(band_rows)
  strips = List.filled_by(height.ceil_div(rows), index => Strip {
    top: index * rows,
    end: min((index + 1) * rows, height),
    limits,
  })

  parts = parallel.map(strips, strip => fills_in_strip(measured, strip))
  spec all_parts = parts
  var found = List<List<Hit>>()
  for index, part in take parts {
    invariant found.size == min(index * rows, height).ceil_div(band_rows)

    proof strip_has_bands(measured, strips[index], part)
    found.append(part)
  }

  found
}

fn fills_in_strip(measured: Image, strip: Strip) -> List<List<Hit>> {
  claim is_strip_done(measured, strip, result)

  var water = Flood.new(measured, strip), search = Search.new(strip)
  var found = List.filled((strip.end - strip.top).ceil_div(band_rows), List<Hit>())
  for panel in 0..measured.frame.width.ceil_div(panel_width) {
    invariant water.is_ready(measured, strip, found), strip.are_due(measured, found)

    suspects = search.find(measured, strip, panel * panel_width)
    for done, suspect in suspects {
      invariant every pixel: Pixel {
        if pixel.x < panel * panel_width or suspects[..done].has(pixel) {
          strip.is_served(measured, pixel, found)
        }
      }

      water.settle(measured, suspect, strip, edit found)
    }
  }

  found
}
