// Finds the range of heights that a picture's colors span.
//
// Sorting them all would be slow. So it counts them by the top half of their ordered bits, and then
// counts by the bottom half just those whose top half is the one that it wants.
import masks
import parallel
import ./image { Image }
import ./sample { Sample }

// A range of heights in metres, such as the color ramp's or a layer's.
pub data Heights { low: F64, high: F64 }

const halves = 1 << 16
const max_parts = 8

// The range of the heights that are in view, or none if there are none. It leaves out a hundredth
// of the pixels at each end, so that a bird or a stray echo doesn't use up the ramp.
pub fn visible(image: Image) -> Heights? {
  // Empty pixels and gray ones each have a top half to themselves, since no height is NaN.
  var tops = histogram(image, halves, count_tops)
  tops[top_half(sample.empty)] = 0
  tops[top_half(sample.of(0.0, sample.no_height))] = 0
  total = tops.sum(count => Int(count))
  if total == 0 { return none }

  strays = total / 100
  (low_top, low_rank) = find_rank(tops, strays)
  (high_top, high_rank) = find_rank(tops, total - 1 - strays)
  bottoms = histogram(image, 2 * halves, (row, edit counts) => {
    count_bottoms(row, low_top, edit counts[..halves])
    count_bottoms(row, high_top, edit counts[halves..])
  })

  Heights {
    low: height_of(low_top, find_rank(bottoms[..halves], low_rank).0),
    high: height_of(high_top, find_rank(bottoms[halves..], high_rank).0),
  }
}

fn histogram(image: Image, size: Size, add_row: pure fn([Sample], edit [u32])) -> List<u32> {
  height = image.frame.height
  parts = min(max_parts, (image.frame.width * height).ceil_div(4 * size))
  parallel.fold(
    height,
    parts,
    List<u32>.filled(size, 0),
    (edit counts, y) => add_row(image.row(y), edit counts),
    (edit counts, take more) => {
      for i, count in more { counts[i] += count }
    },
  )
}

// Neighbors mostly share their top halves, so this counts a run at a time.
simd fn count_tops(row: [Sample], edit counts: [u32]) {
  var start = 0, done: Size = 1
  while done + 32 <= row.size {
    (these, before) = (row[done..done + 32], row[done - 1..done + 31])
    var changes = u64(masks.bitmask_x32(k => ((these[k] ^ before[k]) & 0xffff_0000) != 0))
    while changes != 0 {
      end = done + masks.first_set_bit(changes)
      counts[top_half(row[start])] += u32(end - start)
      (start, changes) = (end, masks.clear_first_set_bit(changes))
    }

    done += 32
  }

  counts[top_half(row[start])] += u32(done - start)
  for seen in row[done..] { counts[top_half(seen)] += 1 }
}

simd fn count_bottoms(row: [Sample], top: Int, edit counts: [u32]) {
  for group in 0..row.size / 32 {
    these = row.chunk(group, 32)
    var found = u64(masks.bitmask_x32(k => top_half(these[k]) == top))
    while found != 0 {
      counts[these[masks.first_set_bit(found)] % halves] += 1
      found = masks.clear_first_set_bit(found)
    }
  }

  for seen in row.last_items(row.size % 32) {
    if top_half(seen) == top { counts[seen % halves] += 1 }
  }
}

inline fn top_half(seen: Sample) -> Int { (seen >> 16) & 0xffff }

// Returns the bucket that holds the item of that rank, and its rank among those in the bucket.
fn find_rank(counts: [u32], rank: Int) -> (Int, Int) {
  var left = rank
  for bucket, count in counts {
    if left < count { return (bucket, left) }
    left -= count
  }

  panic("the rank is below the total")
}

fn height_of(top: Int, bottom: Int) -> F64 {
  F64(F32.from_ordered_bits(u32(top * halves + bottom)))
}
