// Stamps dots on a tile, which is a band's height and has a bit of a u64 for each column.
part proofs/tiles

import masks
import ./camera { Camera }
import ./image { band_rows }
import ./dot_sizes { Bracket, is_within_reach }
import ./sample { Sample }

// Dots are stamped in patches of `lanes` columns by `patch_rows` rows, which may hang over a tile's
// bottom.
pub const tile_width = 64
pub const patch_rows = 4
const lanes = 8
pub const stored_rows = band_rows + patch_rows

// Each group of columns is stored by itself, from its top row down.
pub type Tile = [Sample; tile_width * stored_rows]

// For each row of patches, the columns that may still have an empty pixel.
pub type Open = [u64; band_rows / patch_rows]

pub spec fn at(tile: Tile, column: Int, row: Int) -> Sample {
  opaque
  if not (0 <= column < tile_width and 0 <= row < stored_rows) { return sample.empty }
  tile[(column / lanes * stored_rows + row) * lanes + column % lanes]
}

// Stamps the bracket's dots that reach any of the `wanted` columns, and returns whether there were
// any. `centers` is on row `y`, and starts as far to the left of the tile as those reach.
pub inline fn stamp_row(
  edit tile: Tile,
  centers: [Sample],
  y: Int,
  wanted: u64,
  bracket: Bracket,
  camera: Camera,
) -> Bool {
  proved require is_within_reach(camera, bracket.nearest, bracket.reach),
    bracket.nearest < bracket.end
  claim is_from_row(old tile, tile, centers, y, bracket, camera)
  claim every index in 0..centers.size {
    has_stamped(tile, centers, index, y, wanted, bracket, camera)
  }

  reach = bracket.reach
  var has_changed = false, start = wanted.trailing_zeros()
  end = wanted.bit_width() + 2 * reach
  proof bits_are_between(wanted)
  prove every index in 0..centers.size {
    start <= index < end or has_stamped(tile, centers, index, y, wanted, bracket, camera)
  }

  while start < end {
    invariant every index in 0..centers.size {
      start <= index < end or has_stamped(tile, centers, index, y, wanted, bracket, camera)
    }

    var found = u64(in_bracket(centers[start..], bracket))

    while found != 0 {
      invariant is_from_row(old tile, tile, centers, y, bracket, camera)
      invariant every k in 0..64 {
        if has_bit(found, k) {
          start + k < centers.size
            and centers[start + k] < bracket.end
            and centers[start + k] >= bracket.nearest
        }
      }

      invariant every index in 0..centers.size {
        start + 32 <= index < end
          or has_bit(found, index - start)
          or has_stamped(tile, centers, index, y, wanted, bracket, camera)
      }

      // The dot's last column is at `index`.
      index = start + masks.first_set_bit(found)
      if index - 2 * reach >= tile_width { break }

      found = masks.clear_first_set_bit(found)
      touched = columns_between(wanted, max(index - 2 * reach, 0), index)
      if touched == 0 {
        proof misses(tile, centers, index, y, wanted, bracket, camera)
        continue
      }

      spec before = tile
      dot = centers[index]
      stamp_dot(edit tile, touched, Disk {
        x: index - reach,
        y,
        reach,
        squared_radius: camera.squared_radius(dot),
        dot,
      })

      proof stamps_one_more(
        old tile,
        before,
        tile,
        centers,
        index,
        y,
        wanted,
        touched,
        bracket,
        camera,
      )
      has_changed = true
    }

    start += 32
  }

  has_changed
}

inline fn columns_between(wanted: u64, first: Int, last: Int) -> u64 {
  require 0 <= first < tile_width, last >= 0
  claim every column in 0..tile_width {
    has_bit(result, column) == (has_bit(wanted, column) and first <= column <= last)
  }

  wanted & (~u64(0) <<% first) & (~u64(0) >> max(63 - last, 0))
}

// A bit for each of the first 32 centers that's in the bracket.
inline fn in_bracket(centers: [Sample], bracket: Bracket) -> u32 {
  proved require bracket.nearest < bracket.end
  claim every k in 0..64 {
    has_bit(result, k)
      == (k < min(32, centers.size) and bracket.nearest <= centers[k] < bracket.end)
  }

  if centers.size >= 32 {
    span = u64.wrap(bracket.end - bracket.nearest)
    return masks.bitmask_x32(k => u64.wrap(centers[k] - bracket.nearest) < span)
  }

  var found: u32 = 0
  for k, center in centers { found |= u32(bracket.nearest <= center < bracket.end) << k }

  found
}

// A dot that's centered on a column and a row of the tile.
data Disk { x: Int, y: Int, reach: Int, squared_radius: Int, dot: Sample }

inline fn stamp_dot(edit tile: Tile, touched: u64, disk: Disk) {
  claim is_stamp(old tile, tile, disk)
  claim every column in 0..tile_width {
    if has_bit(touched, column) { is_whole(tile, column, disk) }
  }

  proof bits_are_between(touched)
  for group in touched.trailing_zeros() / lanes..(touched.bit_width() + lanes - 1) / lanes {
    invariant every column in 0..min(lanes * group, tile_width) {
      if has_bit(touched, column) { is_whole(tile, column, disk) }
    }

    stamp_group(edit tile, group, disk)
  }
}

// The square of each distance that a patch's pixel can be from a dot's center, on either side.
const max_distance = 512
const squares = Squares.new()

type Squares { list: List<Int> }
  claim @list.size == 2 * max_distance
  claim every i in 0..@list.size { @list[i] == (i - max_distance) * (i - max_distance) }

fn Squares.new() -> Squares {
  Squares { list: List.filled_by(2 * max_distance, i => (i - max_distance) * (i - max_distance)) }
}

inline fn squares_from(first: Int, count: Size) -> [Int] {
  claim result.size == count, every k in 0..count { result[k] == (first + k) * (first + k) }

  squares.list[max_distance + first..][..count]
}

// Stamps the part of a dot that's in one group of columns.
inline fn stamp_group(edit tile: Tile, group: Int, disk: Disk) {
  require 0 <= group < tile_width / lanes
  claim is_stamp(old tile, tile, disk)
  claim every column in lanes * group..lanes * group + lanes { is_whole(tile, column, disk) }

  across = squares_from(lanes * group - disk.x, lanes)
  var room = [0; lanes]
  for k in 0..lanes { room[k] = disk.squared_radius - across[k] }
  var row = max(disk.y - disk.reach, 0)
  while row < min(disk.y + disk.reach + 1, band_rows) {
    invariant every column in lanes * group..lanes * group + lanes {
      every done in max(disk.y - disk.reach, 0)..min(row, band_rows) {
        if is_inside(disk, column, done) { at(tile, column, done) <= disk.dot }
      }
    }

    spec before = tile
    down = squares_from(row - disk.y, patch_rows)
    first = (group * stored_rows + row) * lanes
    stamp_patch(edit tile[first..first + patch_rows * lanes], down, room, disk.dot)
    proof patch_is_stamped(before, tile, group, row, down, room, disk)
    row += patch_rows
  }
}

inline fn stamp_patch(edit patch: [Sample], down: [Int], room: [Int; lanes], dot: Sample) {
  require patch.size == patch_rows * lanes, down.size == patch_rows
  claim every j in 0..patch_rows * lanes {
    patch[j]
      == if down[j / lanes] <= room[j % lanes] { min((old patch)[j], dot) } else { (old patch)[j] }
  }

  for i in 0..patch_rows {
    var pixels: [Sample; lanes] = [0; lanes]
    for k in 0..lanes { pixels[k] = patch[lanes * i + k] }
    for k in 0..lanes {
      pixels[k] = if down[i] <= room[k] { min(pixels[k], dot) } else { pixels[k] }
    }

    for k in 0..lanes { patch[lanes * i + k] = pixels[k] }
  }
}

pub spec fn is_open(open: Open, column: Int, row: Int) -> Bool {
  0 <= row < band_rows and has_bit(open[row / patch_rows], column)
}

// For each row of patches, clears the columns that have no empty pixel. Returns whether any are
// left.
pub inline fn find_open(tile: Tile, edit open: Open) -> Bool {
  claim every column in 0..tile_width {
    every row in 0..band_rows {
      if is_open(old open, column, row) and at(tile, column, row) == sample.empty {
        result and is_open(open, column, row)
      }
    }
  }

  var any_open = false
  for patch in 0..band_rows / patch_rows {
    invariant every column in 0..tile_width {
      every row in 0..patch * patch_rows {
        if is_open(old open, column, row) and at(tile, column, row) == sample.empty {
          any_open and is_open(open, column, row)
        }
      }
    }

    if open[patch] == 0 { continue }
    open[patch] &= empty_columns(tile, patch * patch_rows)
    any_open |= open[patch] != 0
  }

  any_open
}

// The columns that have an empty pixel in the row of patches at `top`.
inline fn empty_columns(tile: Tile, top: Int) -> u64 {
  require 0 <= top < band_rows
  claim every column in 0..tile_width {
    every row in top..top + patch_rows {
      if at(tile, column, row) == sample.empty { has_bit(result, column) }
    }
  }

  var empty: u64 = 0
  for group in 0..tile_width / lanes {
    first = (group * stored_rows + top) * lanes
    var farthest: [Sample; lanes] = [0; lanes], bits: u8 = 0
    for i in 0..patch_rows {
      invariant every k in 0..lanes {
        every row in top..top + i { at(tile, lanes * group + k, row) <= farthest[k] }
      }

      for k in 0..lanes { farthest[k] = max(farthest[k], tile[first + lanes * i + k]) }
    }

    for k in 0..lanes {
      invariant every j in 0..k {
        if farthest[j] == sample.empty { has_bit(bits, j) }
      }

      bits |= if farthest[k] == sample.empty { u8(1) << k } else { 0 }
    }

    empty |= u64(bits) << (lanes * group)
  }

  empty
}

pub inline fn copy_row(tile: Tile, y: Int, edit row: [Sample]) {
  require row.size <= tile_width, 0 <= y < band_rows
  claim every x in 0..row.size { row[x] == at(tile, x, y) }

  for group in 0..row.size / lanes {
    from = tile.chunk(group * stored_rows + y, lanes)

    edit to = row.chunk(group, lanes)
    for k in 0..lanes { to[k] = from[k] }
  }

  for x in row.size - row.size % lanes..row.size {
    row[x] = tile[(x / lanes * stored_rows + y) * lanes + x % lanes]
  }
}
