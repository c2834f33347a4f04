// Finds the few pixels that might be pinholes, so that only those have to be flooded.
//
// A pixel's floor is a depth that no filling can bring it in front of. A run of pixels down a
// column that's longer than the limit is part of a wide gap, so its nearest depth is a floor for
// them all. A floor also holds for each neighbor, as far back as that neighbor's own depth.
import masks
import ./image { Image, Pixel }
import ./sample

// This many columns are examined at a time, which stay in the cache.
const tile_width = 256

type Depths = [F32; tile_width]

// These have an extra column at each end, where nothing is known.
type Floors = [F32; tile_width + 2]

// Passes on each pixel in the rows `top..end` that may be more than `min_jump` behind its floor.
pub fn find(measured: Image, top: Size, end: Size, max_gap: Size, min_jump: F64, use: fn(Pixel)) {
  // This is a little short, so that rounding can only add suspects.
  jump = if min_jump > 1e-30 { F32(min_jump * 0.999) } else { 0.0 }
  var depths = List<Depths>.filled(end - top, [0.0; tile_width])
  var floors = List<Floors>.filled(end - top, [0.0; tile_width + 2])
  for left in 0..measured.frame.width by tile_width {
    for first in top..end by max_gap + 1 {
      // A run that reaches the picture's edge is too wide however short it is.
      var nearest = [F32.infinity(); tile_width], row = [F32(0); tile_width]
      for y in first..min(first + max_gap + 1, measured.frame.height) {
        samples = measured.row(y)[left..].first_items(tile_width)
        if y < end {
          read_depths(samples, edit depths[y - top], edit nearest)
        } else {
          read_depths(samples, edit row, edit nearest)
        }
      }

      for y in first..min(first + max_gap + 1, end) {
        floors[y - top][1..=tile_width].copy_from(nearest)
      }
    }

    for y in 1..floors.size { raise(edit floors[y], floors[y - 1], depths[y]) }
    for y in reverse 1..floors.size { raise(edit floors[y - 1], floors[y], depths[y - 1]) }
    for y in top..end {
      for word, bits in far_behind(depths[y - top], floors[y - top], jump) {
        var rest = bits
        while rest != 0 {
          use(Pixel { x: u16(left + 64 * word + masks.first_set_bit(rest)), y: u16(y) })
          rest = masks.clear_first_set_bit(rest)
        }
      }
    }
  }
}

// Columns beyond the picture get a depth of 0, which is behind nothing.
simd fn read_depths(samples: [sample.Sample], edit depths: Depths, edit nearest: Depths) {
  require samples.size <= tile_width

  for x, seen in samples { depths[x] = sample.depth(seen) }
  depths[samples.size..].fill(0.0)
  for x in 0..tile_width { nearest[x] = nearer(nearest[x], depths[x]) }
}

simd fn raise(edit floors: Floors, beside: Floors, depths: Depths) {
  for first in 0..tile_width by 16 {
    var best = [F32(0); 16]
    for k in 0..16 { best[k] = farther(beside[first + k], beside[first + k + 1]) }
    for k in 0..16 {
      best[k] = nearer(farther(best[k], beside[first + k + 2]), depths[first + k])
    }

    for k in 0..16 {
      floors[first + k + 1] = farther(floors[first + k + 1], best[k])
    }
  }
}

simd fn far_behind(depths: Depths, floors: Floors, jump: F32) -> [u64; tile_width / 64] {
  var found = [u64(0); tile_width / 64]
  for word in 0..tile_width / 64 {
    found[word] = masks.bitmask_x64(k => depths[64 * word + k] - floors[64 * word + k + 1] > jump)
  }

  found
}

// Unlike `min` and `max`, these needn't look for NaN, and so take one instruction.
inline fn nearer(a: F32, b: F32) -> F32 {
  if a < b { a } else { b }
}

inline fn farther(a: F32, b: F32) -> F32 {
  if a > b { a } else { b }
}
