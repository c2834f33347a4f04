// What a dot, and a row of them, leave on a tile.
part of tiles

spec fn is_inside(disk: Disk, column: Int, row: Int) -> Bool {
  opaque
  (column - disk.x) * (column - disk.x) + (row - disk.y) * (row - disk.y) <= disk.squared_radius
}

// Whether the only change is that some of the disk's pixels have been brought forward to it.
spec fn is_stamp(before: Tile, after: Tile, disk: Disk) -> Bool {
  every column: Int, row: Int {
    at(after, column, row) == at(before, column, row)
      or at(after, column, row) == disk.dot < at(before, column, row)
        and is_inside(disk, column, row)
  }
}

// Whether all of the disk that's in this column has been stamped.
spec fn is_whole(tile: Tile, column: Int, disk: Disk) -> Bool {
  every row in max(disk.y - disk.reach, 0)..min(disk.y + disk.reach + 1, band_rows) {
    if is_inside(disk, column, row) { at(tile, column, row) <= disk.dot }
  }
}

// Whether the only change is that pixels have been brought forward to the bracket's dots that cover
// them.
pub spec fn is_from_row(
  before: Tile,
  after: Tile,
  centers: [Sample],
  y: Int,
  bracket: Bracket,
  camera: Camera,
) -> Bool {
  opaque
  every column in 0..tile_width {
    every row in 0..band_rows {
      shown = at(after, column, row)
      shown == at(before, column, row)
        or shown < min(at(before, column, row), bracket.end) and any index in 0..centers.size {
          centers[index] == shown
            and camera.covers(shown, column - (index - bracket.reach), row - y)
        }
    }
  }
}

// Whether one center's dot has been stamped on the `wanted` columns, if it's in the bracket.
pub spec fn has_stamped(
  tile: Tile,
  centers: [Sample],
  index: Int,
  y: Int,
  wanted: u64,
  bracket: Bracket,
  camera: Camera,
) -> Bool {
  opaque
  if centers.get(index) is some(dot) and bracket.nearest <= dot < bracket.end {
    every column in 0..tile_width {
      every row in 0..band_rows {
        if has_bit(wanted, column)
            and camera.covers(dot, column - (index - bracket.reach), row - y) {
          at(tile, column, row) <= dot
        }
      }
    }
  }
}

proof fn bits_are_between(bits: u64) {
  claim every k in 0..64 {
    if has_bit(bits, k) { bits.trailing_zeros() <= k < bits.bit_width() }
  }
}

proof fn misses(
  tile: Tile,
  centers: [Sample],
  index: Int,
  y: Int,
  wanted: u64,
  bracket: Bracket,
  camera: Camera,
) {
  require is_within_reach(camera, bracket.nearest, bracket.reach)
  require every column in 0..tile_width {
    not (has_bit(wanted, column) and index - 2 * bracket.reach <= column <= index)
  }

  claim has_stamped(tile, centers, index, y, wanted, bracket, camera)
}

proof fn stamps_one_more(
  start: Tile,
  before: Tile,
  after: Tile,
  centers: [Sample],
  index: Int,
  y: Int,
  wanted: u64,
  touched: u64,
  bracket: Bracket,
  camera: Camera,
) {
  require 0 <= index < centers.size, bracket.nearest <= centers[index] < bracket.end
  require is_within_reach(camera, bracket.nearest, bracket.reach),
    is_from_row(start, before, centers, y, bracket, camera)
  require is_stamp(before, after, disk_of(centers[index], index, y, bracket, camera))
  require every column in 0..tile_width {
    if has_bit(wanted, column) and index - 2 * bracket.reach <= column <= index {
      is_whole(after, column, disk_of(centers[index], index, y, bracket, camera))
    }
  }

  claim is_from_row(start, after, centers, y, bracket, camera)
  claim every other in 0..centers.size {
    if other == index or has_stamped(before, centers, other, y, wanted, bracket, camera) {
      has_stamped(after, centers, other, y, wanted, bracket, camera)
    }
  }

  disk = disk_of(centers[index], index, y, bracket, camera)
  prove every column in 0..tile_width {
    every row in 0..band_rows {
      is_inside(disk, column, row)
        == camera.covers(disk.dot, column - (index - bracket.reach), row - y)
    }
  }

  prove has_stamped(after, centers, index, y, wanted, bracket, camera)
}

spec fn disk_of(dot: Sample, index: Int, y: Int, bracket: Bracket, camera: Camera) -> Disk {
  Disk {
    x: index - bracket.reach,
    y,
    reach: bracket.reach,
    squared_radius: camera.squared_radius_of(dot),
    dot,
  }
}

proof fn patch_is_stamped(
  before: Tile,
  after: Tile,
  group: Int,
  top: Int,
  down: [Int],
  room: [Int; lanes],
  disk: Disk,
) {
  spec first = (group * stored_rows + top) * lanes

  require 0 <= group < tile_width / lanes, 0 <= top < band_rows, down.size == patch_rows
  require every i in 0..patch_rows { down[i] == (top - disk.y + i) * (top - disk.y + i) }
  require every k in 0..lanes {
    room[k] == disk.squared_radius - (lanes * group - disk.x + k) * (lanes * group - disk.x + k)
  }

  require every index in 0..tile_width * stored_rows {
    j = index - first
    after[index]
      == if 0 <= j < patch_rows * lanes and down[j / lanes] <= room[j % lanes] {
        min(before[index], disk.dot)
      } else {
        before[index]
      }
  }

  claim every column: Int, row: Int {
    at(after, column, row)
      == if lanes * group <= column < lanes * group + lanes
          and top <= row < top + patch_rows
          and is_inside(disk, column, row) {
            min(at(before, column, row), disk.dot)
          } else {
            at(before, column, row)
          }
  } by {
    if lanes * group <= column < lanes * group + lanes and top <= row < top + patch_rows {
      prove is_inside(disk, column, row) == (down[row - top] <= room[column - lanes * group])
    }
  }
}
