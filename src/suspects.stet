// Finds the few pixels that might be pinholes, so that only those have to be flooded.
//
// A pixel's floor is a depth that no filling can bring it in front of. A run of pixels down a
// column that's longer than the limit is part of a wide gap, so its nearest depth is a floor for
// them all. A floor also holds for each neighbor, as far back as that neighbor's own depth.
part proofs/suspects

import masks
import ./fills { Jump, Strip, needs_fill }
import ./image { Image, Pixel }
import ./sample

// A strip is examined in panels of this many columns, which stay in the cache.
pub const panel_width = 256

type Depths = [F32; panel_width]

// These have an extra column at each end, where nothing is known.
type Floors = [F32; panel_width + 2]

// Room for one panel of a strip.
pub type Search { depths: List<Depths>, floors: List<Floors> }

pub fn Search.new(strip: Strip) -> Search {
  rows = strip.end - strip.top
  Search {
    depths: List<Depths>.filled(rows, [0.0; panel_width]),
    floors: List<Floors>.filled(rows, [0.0; panel_width + 2]),
  }
}

// Returns the pixels of the panel at `left` that may be more than `min_jump` behind their floors.
pub fn Search.find(edit self, measured: Image, strip: Strip, left: Size) -> List<Pixel> {
  require strip.top <= strip.end <= measured.frame.height
  require @depths.size == @floors.size == strip.end - strip.top
  claim every pixel: Pixel {
    if strip.top <= pixel.y < strip.end
        and left <= pixel.x < left + panel_width
        and needs_fill(measured, strip.limits, pixel) {
      result.has(pixel)
    }
  }

  panel = Panel { left, top: strip.top, max_gap: strip.limits.max_gap }
  edit depths = @depths[..]
  edit floors = @floors[..]
  var done = 0
  while done < depths.size {
    done = read_run(measured, panel, done, edit depths, edit floors)
  }

  for y in 1..floors.size { raise_row(measured, panel, depths, edit floors, y, y - 1) }

  for y in reverse 1..floors.size { raise_row(measured, panel, depths, edit floors, y - 1, y) }

  var found = List<Pixel>()
  for row in 0..depths.size {
    invariant every pixel: Pixel {
      if strip.top <= pixel.y < strip.top + row
          and left <= pixel.x < left + panel_width
          and needs_fill(measured, strip.limits, pixel) {
        found.has(pixel)
      }
    }

    words = far_behind(depths[row], floors[row], short_of(strip.limits.min_jump))
    prove every pixel: Pixel {
      if pixel.y == strip.top + row
          and left <= pixel.x < left + panel_width
          and needs_fill(measured, strip.limits, pixel) {
        has_column(words, pixel.x - left)
      }
    } by {
      is_suspected(measured, strip.limits, panel, row, depths[row], floors[row], pixel)
    }

    list_pixels(words, left, strip.top + row, edit found)
  }

  found
}

data Panel { left: Size, top: Size, max_gap: fills.Gap }

// Reads the run of rows that starts at `first`, and returns where the next one does.
inline fn read_run(
  measured: Image,
  panel: Panel,
  first: Size,
  edit depths: [Depths],
  edit floors: [Floors],
) -> Size {
  proved require first < depths.size,
    depths.size == floors.size <= measured.frame.height - panel.top
  proved require are_known(measured, panel, depths, floors, first)
  claim first < result <= depths.size, depths.size == floors.size == old depths.size
  claim are_known(measured, panel, depths, floors, result)

  // A run that reaches the picture's edge is too wide however short it is.
  run_end = min(first + panel.max_gap + 1, measured.frame.height - panel.top)
  var nearest = [F32.infinity(); panel_width], spare = [F32(0); panel_width]
  for row in first..run_end {
    invariant every k in 0..min(row, depths.size) { are_depths(measured, panel, k, depths[k]) }

    samples = measured.row(panel.top + row)[panel.left..].first_items(panel_width)
    edit read = if row < depths.size { depths[row] } else { spare }
    read_depths(samples, edit read, edit nearest)
  }

  end = min(run_end, depths.size)
  var floor: Floors = [0.0; panel_width + 2]
  floor[1..=panel_width].copy_from(nearest)
  for row in first..end {
    invariant floors.size == depths.size,
      every k in 0..row { are_floors(measured, panel, k, floors[k]) }

    proof run_is_a_floor(measured, panel, first, run_end, nearest, row, floor)
    floors[row] = floor
  }

  end
}

// Columns beyond the picture get a depth of 0, which is behind nothing.
simd fn read_depths(samples: [sample.Sample], edit depths: Depths, edit nearest: Depths) {
  require samples.size <= panel_width
  claim every x in 0..panel_width { identical(depths[x], depth_in(samples, x)) }
  claim every x in 0..panel_width { identical(nearest[x], nearer((old nearest)[x], depths[x])) }

  for x, seen in samples { depths[x] = sample.depth(seen) }
  depths[samples.size..].fill(0.0)
  for x in 0..panel_width { nearest[x] = nearer(nearest[x], depths[x]) }
}

inline fn raise_row(
  measured: Image,
  panel: Panel,
  depths: [Depths],
  edit floors: [Floors],
  row: Size,
  beside: Size,
) {
  require row != beside
  proved require row < depths.size == floors.size, beside < depths.size, -1 <= row - beside <= 1
  proved require are_known(measured, panel, depths, floors, depths.size)
  claim floors.size == depths.size, are_known(measured, panel, depths, floors, depths.size)

  raise(edit floors[row], floors[beside], depths[row])
  proof stay_floors(
    measured,
    panel,
    row,
    beside,
    depths[row],
    (old floors)[row],
    floors[beside],
    floors[row],
  )
}

simd fn raise(edit floors: Floors, beside: Floors, depths: Depths) {
  claim is_raised(old floors, beside, depths, floors, panel_width)

  for group in 0..panel_width / 16 {
    first = 16 * group
    var best = [F32(0); 16]
    for k in 0..16 { best[k] = farther(beside[first + k], beside[first + k + 1]) }
    for k in 0..16 {
      best[k] = nearer(farther(best[k], beside[first + k + 2]), depths[first + k])
    }

    for k in 0..16 {
      floors[first + k + 1] = farther(floors[first + k + 1], best[k])
    }
  }
}

// This is a little short, so that rounding can only add suspects.
inline fn short_of(min_jump: Jump) -> F32 {
  if min_jump > 1e-30 { F32(min_jump * 0.999) } else { 0.0 }
}

simd fn far_behind(depths: Depths, floors: Floors, jump: F32) -> [u64; panel_width / 64] {
  claim every x in 0..panel_width { has_column(result, x) == (depths[x] - floors[x + 1] > jump) }

  var found = [u64(0); panel_width / 64]
  for word in 0..panel_width / 64 {
    invariant every x in 0..64 * word { has_column(found, x) == (depths[x] - floors[x + 1] > jump) }

    found[word] = masks.bitmask_x64(k => depths[64 * word + k] - floors[64 * word + k + 1] > jump)
  }

  found
}

inline fn list_pixels(
  words: [u64; panel_width / 64],
  left: Size,
  y: Size,
  edit found: List<Pixel>,
) {
  claim every pixel: Pixel {
    if (old found).has(pixel) or pixel.y == y and has_column(words, pixel.x - left) {
      found.has(pixel)
    }
  }

  for word, bits in words {
    var rest = bits
    while rest != 0 {
      invariant every pixel: Pixel {
        x = pixel.x - left
        if (old found).has(pixel)
            or pixel.y == y
              and x < 64 * word + 64
              and has_column(words, x)
              and not has_bit(rest, x - 64 * word) {
          found.has(pixel)
        }
      }

      found.push(Pixel { x: u16(left + 64 * word + masks.first_set_bit(rest)), y: u16(y) })
      rest = masks.clear_first_set_bit(rest)
    }
  }
}

// Unlike `min` and `max`, these needn't look for NaN, and so take one instruction.
inline fn nearer(a: F32, b: F32) -> F32 {
  if a < b { a } else { b }
}

inline fn farther(a: F32, b: F32) -> F32 {
  if a > b { a } else { b }
}
