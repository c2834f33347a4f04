// Drops most hidden points before they cost a trip to the shared depth buffer.
//
// Each core has a sieve, which remembers for each cell roughly how near the nearest point that it
// has passed is. In a large scan, nine points in ten are plainly behind that one.
import masks
import ./depth_buffer { Cursor, GroupStart, Landings }
import ./points { block_size }

// In a larger picture, too few points share a cell to pay for a sieve.
const max_cells = 1 << 22

// `cells` and `own` are the cell and the grade of each point in the latest block.
pub type Sieve {
  width: u32,
  grades: List<u16>,
  cells: [u32; block_size] = [0; block_size],
  own: [u16; block_size] = [0; block_size],
}

pub fn Sieve.new(width: Size, height: Size) -> Sieve? {
  if width * height > max_cells { return none }
  Sieve { width: u32(width), grades: List<u16>.filled(width * height, 0) }
}

// Has to be called for each group of points as it lands. The sieve outgrows the cache, so this
// starts to fetch their grades, which then arrive while the next groups are being projected.
pub inline fn Sieve.look_up(edit self, landings: Landings, first: GroupStart) {
  marks = u32(landings.marks.load_le16(first / 8))
  var cells = [u32(0); 16]

  // This only wraps for a point that isn't marked.
  for k in 0..16 {
    cells[k] = landings.rows[first + k] *% @width +% landings.columns[first + k]
  }

  for k in 0..16 {
    @cells[first + k] = if (marks & (u32(1) << k)) != 0 { cells[k] } else { 0 }
  }

  for k in 0..16 { @own[first + k] = grade(landings.depths[first + k]) }

  // This runs a group behind, so that it needn't wait for the stores above.
  grades = @grades[..]
  for k in 0..16 { grades.prefetch(@cells[max(first - 16, 0) + k]) }
}

// Unmarks points that are sure to be hidden, once all that are marked have been looked up. The
// caller has to draw all the others.
pub simd fn Sieve.sift(edit self, edit landings: Landings) {
  edit grades = @grades[..]
  for first in 0..block_size by 16 {
    var best = [u16(0); 16]
    for k in 0..16 { best[k] = grades[@cells[first + k]] }
    passed = masks.bitmask_x16(k => @own[first + k] >= best[k])
    landings.marks.store_le16(first / 8, landings.marks.load_le16(first / 8) & passed)
  }

  var cursor = Cursor.new(landings.marks)
  while cursor.next(landings.marks) is some(i) { grades[@cells[i]] = @own[i] }
}

// A grade never rises with depth. It falls by 4,096 for each doubling, from 12.5 cm to 8 km.
inline fn grade(depth_bits: u32) -> u16 {
  nearest: u32 = (127 - 3) << 12
  u16(nearest + 0xffff - (depth_bits >> 11).clamp(nearest, nearest + 0xffff))
}
