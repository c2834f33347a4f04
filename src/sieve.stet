// Drops most hidden points before they cost a trip to the shared depth buffer.
//
// Each core has a sieve, which remembers for each cell roughly how near the nearest point that it
// has passed is. In a large scan, nine points in ten are plainly behind that one.
import masks
import ./depth_buffer { Landings }
import ./points { block_size }

// In a larger picture, too few points share a cell to pay for a sieve.
const max_cells = 1 << 22

pub type Sieve { width: u32, grades: List<u16> }

pub fn Sieve.new(width: Size, height: Size) -> Sieve? {
  if width * height > max_cells { return none }
  Sieve { width: u32(width), grades: List<u16>.filled(width * height, 0) }
}

// Unmarks points that are sure to be hidden. The caller has to draw all the others.
pub simd fn Sieve.sift(edit self, edit landings: Landings) {
  var cells = [u32(0); block_size], own = [u16(0); block_size], best = [u16(0); block_size]
  locate(landings, @width, edit cells, edit own)

  // With nothing else in this loop, many of its cache misses overlap.
  edit grades = @grades[..]
  for i in 0..block_size { best[i] = grades[cells[i]] }

  for first in 0..block_size by 32 {
    passed = masks.bitmask_x32(k => own[first + k] >= best[first + k])
    landings.marks.store_le32(first / 8, landings.marks.load_le32(first / 8) & passed)
  }

  landings.each_marked(i => { grades[cells[i]] = own[i] })
}

simd fn locate(
  landings: Landings,
  width: u32,
  edit cells: [u32; block_size],
  edit grades: [u16; block_size],
) {
  for first in 0..block_size by 16 {
    marks = u32(landings.marks.load_le16(first / 8))
    var row = [u32(0); 16]

    // This only wraps for a point that isn't marked.
    for k in 0..16 {
      row[k] = landings.rows[first + k] *% width +% landings.columns[first + k]
    }

    for k in 0..16 {
      cells[first + k] = if (marks & (u32(1) << k)) != 0 { row[k] } else { 0 }
    }

    for k in 0..16 { grades[first + k] = grade(landings.depths[first + k]) }
  }
}

// A grade never rises with depth. It falls by 4,096 for each doubling, from 12.5 cm to 8 km.
inline fn grade(depth: F32) -> u16 {
  nearest: u32 = (127 - 3) << 12
  u16(nearest + 0xffff - (depth.bits() >> 11).clamp(nearest, nearest + 0xffff))
}
