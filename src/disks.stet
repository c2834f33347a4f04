// Turns the centers in the depth buffer into dots.
//
// Of the points whose centers share a pixel, the nearest has the largest dot, and so hides the
// others completely. Stamping only that one, once the scan has ended, makes the same picture as
// stamping every point would, and the work no longer depends on how many points there were.
//
// The picture is stamped a tile at a time, in brackets of size from the largest dots to the
// smallest. Each bracket is behind those before it, so it can skip the dots that touch no pixel
// that's still empty. A tile skips the whole bracket if all the centers within its reach are behind
// it.
part proofs/disks

import parallel
import ./camera { Camera }
import ./image { Image, Pixel, band_rows }
import ./dot_sizes { Bracket, are_brackets, is_within_reach }
import ./sample { Sample }
import ./tiles { Open, Tile, at, is_open, patch_rows, stored_rows, tile_width }

// What one of the depth buffer's cells holds.
pub spec fn center_at(centers: [List<Sample>], stride: Int, column: Int, row: Int) -> Sample {
  opaque
  if not (0 <= column < stride and 0 <= row < centers.size * band_rows) { return sample.empty }
  centers[row / band_rows].get(row % band_rows * stride + column) else sample.empty
}

// Whether the dot that's centered on a cell of the buffer covers a pixel of the picture.
pub spec fn is_covering(
  centers: [List<Sample>],
  camera: Camera,
  column: Int,
  row: Int,
  x: Int,
  y: Int,
) -> Bool {
  opaque
  margin = camera.dots.max_radius
  camera.covers(
    center_at(centers, camera.buffer_width(), column, row),
    x + margin - column,
    y + margin - row,
  )
}

// Whether `shown` is the nearest of the dots that cover the pixel, or is empty if none does.
pub spec fn is_in_front(
  centers: [List<Sample>],
  camera: Camera,
  x: Int,
  y: Int,
  shown: Sample,
) -> Bool {
  opaque
  is_real(centers, camera, x, y, shown) and hides_all(centers, camera, x, y, shown, sample.empty)
}

// Whether `shown` is empty, or is a dot that covers the pixel.
pub spec fn is_real(
  centers: [List<Sample>],
  camera: Camera,
  x: Int,
  y: Int,
  shown: Sample,
) -> Bool {
  opaque
  shown == sample.empty or any column: Int, row: Int {
    is_covering(centers, camera, column, row, x, y)
      and center_at(centers, camera.buffer_width(), column, row) == shown
  }
}

// Whether no dot that covers the pixel is nearer than both `shown` and `end`.
pub spec fn hides_all(
  centers: [List<Sample>],
  camera: Camera,
  x: Int,
  y: Int,
  shown: Sample,
  end: Int,
) -> Bool {
  opaque
  every column: Int, row: Int {
    if is_covering(centers, camera, column, row, x, y) {
      center_at(centers, camera.buffer_width(), column, row) >= min(shown, end)
    }
  }
}

// A dot covers each pixel whose distance from the center pixel is no more than its radius.
// `centers` is the depth buffer's bands. It stamps `at_once` bands at a time, and reuses those that
// it's done with, so there's never much more than one image in memory.
pub fn stamp(take centers: List<List<Sample>>, camera: Camera, at_once: Size) -> Image {
  require at_once > 0
  claim result.frame == camera.frame

  // Each pixel shows the nearest of the dots that cover it.
  claim every pixel: Pixel {
    if camera.frame.has(pixel) {
      is_in_front(old centers, camera, pixel.x, pixel.y, result.sample_at(pixel))
    }
  }

  spec buffer = centers
  all_brackets = dot_sizes.brackets_of(camera)
  fronts = parallel.map(centers, band => fronts_of(band, camera.buffer_width()))
  count = camera.frame.height.ceil_div(band_rows)
  var bands = List<List<Sample>>(), spares = List<List<Sample>>()
  while bands.size < count {
    invariant bands.size <= count, every spare in spares { spare.size > 0 }
    invariant is_intact(buffer, centers, bands.size),
      are_fronts(centers, camera.buffer_width(), fronts)
    invariant every band in 0..bands.size { is_stamped(buffer, camera, band, bands[band]) }

    (first, end) = (bands.size, min(bands.size + at_once, count))
    var batch = List<List<Sample>>()
    for band in first..end {
      invariant batch.size == band - first, every spare in spares { spare.size > 0 }
      invariant every k in 0..batch.size {
        if batch[k].is_empty() { is_stamped(centers, camera, first + k, []) }
      }

      size = band_rows * camera.frame.width
      var samples: List<Sample> = if is_blank(centers, camera, band) {
        []
      } else {
        spares.pop() else List<Sample>.filled(size, 0)
      }

      samples.truncate(size)
      batch.push(samples)
    }

    batch.parallel_each((index, edit band) => {
      invariant batch.size == end - first
      invariant every k in 0..batch.size {
        if k < index or batch[k].is_empty() { is_stamped(centers, camera, first + k, batch[k]) }
      }

      if not band.is_empty() {
        stamp_band(edit band, first + index, centers, fronts, camera, all_brackets)
      }
    })

    prove every k in 0..batch.size { is_stamped(buffer, camera, first + k, batch[k]) } by {
      only_needs_later_bands(buffer, centers, camera, first + k, batch[k])
    }

    bands.append(batch)
    for band in first..end {
      invariant every spare in spares { spare.size > 0 }
      invariant is_intact(buffer, centers, end), are_fronts(centers, camera.buffer_width(), fronts)

      if not centers[band].is_empty() { spares.push(centers[band].take()) }
    }
  }

  picture = Image.new(camera.frame, bands)
  prove every pixel: Pixel {
    if camera.frame.has(pixel) {
      is_in_front(buffer, camera, pixel.x, pixel.y, picture.sample_at(pixel))
    }
  } by {
    unfold picture.sample_at(pixel)
    unfold is_stamped(buffer, camera, pixel.y / band_rows, picture.bands[pixel.y / band_rows])
  }

  picture
}

// Whether no dot is centered near enough to reach one of the picture's bands.
fn is_blank(centers: [List<Sample>], camera: Camera, band: Size) -> Bool {
  claim if result { is_stamped(centers, camera, band, []) }

  last = ((band + 1) * band_rows - 1 + 2 * camera.dots.max_radius) / band_rows
  is_empty = centers[band..].first_items(last + 1 - band).all(cells => cells.is_empty())
  proof if is_empty { stays_blank(centers, camera, band) }

  is_empty
}

// The nearest center in each tile of one of the buffer's bands.
simd fn fronts_of(band: [Sample], stride: Size) -> List<Sample> {
  claim is_front(band, stride, result, band_rows)

  var fronts = List<Sample>.filled(stride.ceil_div(tile_width), sample.empty)
  if band.is_empty() { return fronts }
  for y in 0..band_rows {
    row = band.chunk(y, stride)
    for tile in 0..fronts.size {
      part = row.chunk_up_to(tile, tile_width)
      fronts[tile] = nearest_of(part, fronts[tile])
    }
  }

  fronts
}

inline fn nearest_of(samples: [Sample], start: Sample) -> Sample {
  claim result <= start, every seen in samples { result <= seen }

  var nearest = start
  for seen in samples { nearest = min(nearest, seen) }
  nearest
}

// No center in that rectangle of the buffer is nearer than this.
fn front_of(fronts: [List<Sample>], left: Size, top: Size, width: Size, height: Size) -> Sample {
  claim every row in top..top + height {
    every column in left..left + width {
      result <= front_at(fronts, row / band_rows, column / tile_width)
    }
  }

  (first, end) = (left / tile_width, (left + width).ceil_div(tile_width))
  var nearest: Sample = sample.empty
  for band in top / band_rows..(top + height).ceil_div(band_rows) {
    part = fronts[band][first..end]
    nearest = nearest_of(part, nearest)
  }

  nearest
}

// The part of the picture that a tile is being used for.
data Area {
  left: Size,
  top: Size,
  columns: Int where 0 < it <= tile_width,
  rows: Int where 0 < it <= band_rows,
}

// Fills one of the picture's bands. Its dots are centered up to a margin outside it.
simd fn stamp_band(
  edit band: [Sample],
  number: Size,
  centers: [List<Sample>],
  fronts: [List<Sample>],
  camera: Camera,
  all_brackets: [Bracket],
) {
  proved require are_brackets(camera, all_brackets),
    are_fronts(centers, camera.buffer_width(), fronts)
  claim is_stamped(centers, camera, number, band)

  (width, top) = (camera.frame.width, number * band_rows)
  rows = min(band_rows, camera.frame.height - top)
  var tile: Tile = [0; tile_width * stored_rows]
  for count in 0..width.ceil_div(tile_width) {
    invariant every y in 0..rows {
      every x in 0..min(count * tile_width, width) {
        is_in_front(centers, camera, x, top + y, shown_at(band, width, x, y))
      }
    }

    left = count * tile_width
    area = Area { left, top, columns: min(tile_width, width - left), rows }
    stamp_tile(edit tile, area, centers, fronts, camera, all_brackets)
    copy_tile(tile, area, width, edit band)
  }
}

inline fn copy_tile(tile: Tile, area: Area, width: Size, edit band: [Sample]) {
  proved require area.left + area.columns <= width
  claim every y in 0..area.rows {
    every x in 0..area.left + area.columns {
      shown_at(band, width, x, y)
        == if x < area.left { shown_at(old band, width, x, y) } else { at(tile, x - area.left, y) }
    }
  }

  for row in 0..area.rows {
    invariant every y in 0..area.rows {
      every x in 0..area.left + area.columns {
        shown_at(band, width, x, y)
          == if x < area.left or y >= row {
            shown_at(old band, width, x, y)
          } else {
            at(tile, x - area.left, y)
          }
      }
    }

    first = row * width + area.left
    tiles.copy_row(tile, row, edit band[first..first + area.columns])
  }
}

inline fn stamp_tile(
  edit tile: Tile,
  area: Area,
  centers: [List<Sample>],
  fronts: [List<Sample>],
  camera: Camera,
  all_brackets: [Bracket],
) {
  proved require are_brackets(camera, all_brackets),
    are_fronts(centers, camera.buffer_width(), fronts)
  claim is_finished(tile, area, centers, camera)

  tile.fill(sample.empty)
  var open: Open = [~u64(0) >> (tile_width - area.columns); band_rows / patch_rows]
  for index, bracket in all_brackets {
    invariant is_stamped_up_to(
      tile,
      open,
      area,
      centers,
      camera,
      dot_sizes.start_of(all_brackets, index),
    )

    reach = bracket.reach
    (left, top) =
      (area.left + camera.dots.max_radius - reach, area.top + camera.dots.max_radius - reach)
    if front_of(fronts, left, top, area.columns + 2 * reach, area.rows + 2 * reach) >= bracket.end {
      proof skips_a_bracket(tile, open, area, centers, fronts, camera, bracket)
      continue
    }

    if not stamp_bracket(edit tile, open, area, centers, camera, bracket) { continue }
    has_open = tiles.find_open(tile, edit open)

    if not has_open {
      proof finishes(tile, open, area, centers, camera, bracket.end)
      return
    }
  }
}

// Returns whether it stamped anything.
inline fn stamp_bracket(
  edit tile: Tile,
  open: Open,
  area: Area,
  centers: [List<Sample>],
  camera: Camera,
  bracket: Bracket,
) -> Bool {
  proved require is_within_reach(camera, bracket.nearest, bracket.reach),
    bracket.nearest < bracket.end
  proved require is_stamped_up_to(tile, open, area, centers, camera, bracket.nearest)
  claim is_stamped_up_to(tile, open, area, centers, camera, bracket.end)

  (margin, reach) = (camera.dots.max_radius, bracket.reach)
  var has_changed = false
  for y in -reach..area.rows + reach {
    invariant is_stamped_above(tile, open, area, centers, camera, bracket, y)

    wanted = open_near(open, max(y - reach, 0), min(y + reach + 1, area.rows))
    buffer_row: Size = area.top + y + margin
    cells = centers[buffer_row / band_rows][..]
    if wanted == 0 or cells.is_empty() {
      proof skips_a_row(tile, open, area, centers, camera, bracket, y)
      continue
    }

    spec before = tile
    left = area.left + margin - reach
    row = cells.chunk(buffer_row % band_rows, camera.buffer_width())[left..]

    has_changed |= tiles.stamp_row(edit tile, row, y, wanted, bracket, camera)
    proof stamps_a_row(before, tile, open, area, centers, camera, bracket, y, row, wanted)
  }

  proof ends_a_bracket(tile, open, area, centers, camera, bracket)
  has_changed
}

// The columns that are open in any of the rows `first..end`.
inline fn open_near(open: Open, first: Size, end: Size) -> u64 {
  claim every column in 0..tile_width {
    every row in first..end {
      if is_open(open, column, row) { has_bit(result, column) }
    }
  }

  var wanted: u64 = 0
  for patch in first / patch_rows..(end + patch_rows - 1) / patch_rows {
    invariant every column in 0..tile_width {
      every row in first..patch * patch_rows {
        if is_open(open, column, row) { has_bit(wanted, column) }
      }
    }

    wanted |= open[patch]
  }

  wanted
}
