// Turns the centers in the depth buffer into dots.
//
// Of the points whose centers share a pixel, the nearest has the largest dot, and so hides the
// others completely. Stamping only that one, once the scan has ended, makes the same picture as
// stamping every point would, and the work no longer depends on how many points there were.
//
// The picture is stamped a tile at a time, in layers from the largest dots to the smallest. Each
// layer is behind those before it, so it can skip the dots that touch no pixel that's still empty.
// A tile skips the whole layer if all the centers within its reach are behind it.
import masks
import parallel
import ./camera { Camera }
import ./image { Image, band_rows }
import ./layers { Layer }
import ./sample { Sample }

// A tile is a band's height, and has a bit of a u64 for each column. Dots are stamped in patches of
// `lanes` columns by `patch_rows` rows, which may hang over its bottom.
const tile_width = 64
const lanes = 8
const patch_rows = 4
const stored_rows = band_rows + patch_rows

// Each group of columns is stored by itself, from its top row down.
type Tile = [Sample; tile_width * stored_rows]

// A dot covers each pixel whose distance from the center pixel is no more than its radius.
// `centers` is the depth buffer's bands. It stamps `at_once` bands at a time, and reuses those that
// it's done with, so there's never much more than one image in memory.
pub fn stamp(take centers: List<List<Sample>>, camera: Camera, at_once: Size) -> Image {
  layers = layers.of(camera)
  fronts = parallel.map(centers, band => fronts_of(band, camera.buffer_width()))
  count = camera.frame.height.ceil_div(band_rows)
  var bands = List<List<Sample>>(), spares = List<List<Sample>>()
  for first in 0..count by at_once {
    end = min(first + at_once, count)
    for band in first..end {
      last = ((band + 1) * band_rows - 1 + 2 * camera.dots.max_radius) / band_rows
      is_blank = centers[band..].first_items(last + 1 - band).all(cells => cells.is_empty())
      size = band_rows * camera.frame.width
      var samples: List<Sample> = if is_blank {
        []
      } else {
        spares.pop() else List<Sample>.filled(size, 0)
      }

      samples.truncate(size)
      bands.push(samples)
    }

    bands[first..].parallel_each((index, edit band) => {
      if not band.is_empty() {
        stamp_band(edit band, (first + index) * band_rows, centers, fronts, camera, layers)
      }
    })

    for edit used in centers[first..end] {
      if not used.is_empty() { spares.push(used.take()) }
    }
  }

  Image.new(camera.frame, bands)
}

// The nearest center in each tile of one of the buffer's bands.
simd fn fronts_of(band: [Sample], stride: Size) -> List<Sample> {
  var fronts = List<Sample>.filled(stride.ceil_div(tile_width), sample.empty)
  for row in band.chunks(stride) {
    for tile, edit front in fronts {
      var nearest = front
      for center in row.chunk_up_to(tile, tile_width) { nearest = min(nearest, center) }
      front = nearest
    }
  }

  fronts
}

// No center in that rectangle of the buffer is nearer than this.
fn front_of(fronts: [List<Sample>], left: Size, top: Size, width: Size, height: Size) -> Sample {
  var nearest: Sample = sample.empty
  for band in fronts[top / band_rows..(top + height).ceil_div(band_rows)] {
    for front in band[left / tile_width..(left + width).ceil_div(tile_width)] {
      nearest = min(nearest, front)
    }
  }

  nearest
}

// `band` is the picture's rows from `top` on. Its dots are centered up to a margin outside it.
simd fn stamp_band(
  edit band: [Sample],
  top: Size,
  centers: [List<Sample>],
  fronts: [List<Sample>],
  camera: Camera,
  layers: [Layer],
) {
  (width, margin, stride) = (camera.frame.width, camera.dots.max_radius, camera.buffer_width())
  rows = min(band_rows, camera.frame.height - top)
  var tile: Tile = [0; tile_width * stored_rows], open = [u64(0); band_rows / patch_rows]
  for left in 0..width by tile_width {
    columns = min(tile_width, width - left)
    tile.fill(sample.empty)
    open.fill(~u64(0) >> (tile_width - columns))
    for layer in layers {
      reach = layer.reach
      (x, above) = (left + margin - reach, top + margin - reach)
      if front_of(fronts, x, above, columns + 2 * reach, rows + 2 * reach) >= layer.end { continue }

      var has_changed = false
      for y in -reach..rows + reach {
        var wanted: u64 = 0
        for patch in max(y - reach, 0) / patch_rows..min(y + reach, rows - 1) / patch_rows + 1 {
          wanted |= open[patch]
        }

        buffer_row: Size = top + y + margin
        cells = centers[buffer_row / band_rows][..]
        if wanted == 0 or cells.is_empty() { continue }
        row = cells.chunk(buffer_row % band_rows, stride)[x..]
        has_changed |= stamp_row(edit tile, row, y, wanted, layer, camera)
      }

      if has_changed and not find_open(tile, edit open) { break }
    }

    for y in 0..rows { copy_row(tile, y, edit band[y * width + left..][..columns]) }
  }
}

// Stamps the layer's dots that reach any of the `wanted` columns, and returns whether there were
// any. `centers` starts as far to the left of the tile as those reach.
inline fn stamp_row(
  edit tile: Tile,
  centers: [Sample],
  y: Int,
  wanted: u64,
  layer: Layer,
  camera: Camera,
) -> Bool {
  reach = layer.reach
  (first_row, end_row) = (max(y - reach, 0), min(y + reach + 1, band_rows))
  var has_stamped = false
  for start in wanted.trailing_zeros()..wanted.bit_width() + 2 * reach by 32 {
    var found = u64(in_layer(centers[start..], layer))
    while found != 0 {
      index = start + masks.first_set_bit(found)
      found = masks.clear_first_set_bit(found)

      // The dot's last column is at `index`.
      first_column = max(index - 2 * reach, 0)
      if first_column >= tile_width { break }
      touched = wanted & (~u64(0) <<% first_column) & (~u64(0) >> max(63 - index, 0))
      if touched == 0 { continue }

      dot = centers[index]
      squared_radius = camera.squared_radius(dot)
      for group in touched.trailing_zeros() / lanes..(touched.bit_width() + lanes - 1) / lanes {
        stamp_group(edit tile, group, first_row, end_row, index - reach, y, squared_radius, dot)
      }

      has_stamped = true
    }
  }

  has_stamped
}

// A bit for each of the first 32 centers that's in the layer.
inline fn in_layer(centers: [Sample], layer: Layer) -> u32 {
  if centers.size >= 32 {
    span = u64.wrap(layer.end - layer.nearest)
    return masks.bitmask_x32(k => u64.wrap(centers[k] - layer.nearest) < span)
  }

  var found: u32 = 0
  for k, center in centers { found |= u32(layer.nearest <= center < layer.end) << k }
  found
}

// The square of each distance that a patch's pixel can be from a dot's center, on either side.
const max_distance = 512
const squares: List<Int> = List.filled_by(2 * max_distance, i => (i - max_distance).pow(2))

// Stamps the part of a dot that's in one group of columns.
inline fn stamp_group(
  edit tile: Tile,
  group: Int,
  first_row: Int,
  end_row: Int,
  x: Int,
  y: Int,
  squared_radius: Int,
  dot: Sample,
) {
  across = squares[max_distance + lanes * group - x..][..lanes]
  var room = [0; lanes]
  for k in 0..lanes { room[k] = squared_radius - across[k] }
  for row in first_row..end_row by patch_rows {
    down = squares[max_distance + row - y..][..patch_rows]
    edit patch = tile[(group * stored_rows + row) * lanes..][..patch_rows * lanes]
    for i in 0..patch_rows {
      var pixels: [Sample; lanes] = [0; lanes]
      for k in 0..lanes { pixels[k] = patch[lanes * i + k] }
      for k in 0..lanes {
        pixels[k] = if down[i] <= room[k] { min(pixels[k], dot) } else { pixels[k] }
      }

      for k in 0..lanes { patch[lanes * i + k] = pixels[k] }
    }
  }
}

// For each row of patches, clears the columns that have no empty pixel. Returns whether any are
// left.
inline fn find_open(tile: Tile, edit open: [u64; band_rows / patch_rows]) -> Bool {
  var any_open: u64 = 0
  for patch, edit columns in open {
    if columns == 0 { continue }
    var empty: u64 = 0
    for group in 0..tile_width / lanes {
      first = (group * stored_rows + patch * patch_rows) * lanes
      var farthest = [0; lanes], bits: u8 = 0
      for i in 0..patch_rows {
        for k in 0..lanes { farthest[k] = max(farthest[k], tile[first + lanes * i + k]) }
      }

      for k in 0..lanes {
        bits |= if farthest[k] == sample.empty { u8(1) << k } else { 0 }
      }

      empty |= u64(bits) << (lanes * group)
    }

    columns &= empty
    any_open |= columns
  }

  any_open != 0
}

inline fn copy_row(tile: Tile, y: Int, edit row: [Sample]) {
  for group in 0..row.size / lanes {
    from = tile.chunk(group * stored_rows + y, lanes)
    edit to = row.chunk(group, lanes)
    for k in 0..lanes { to[k] = from[k] }
  }

  for x in row.size - row.size % lanes..row.size {
    row[x] = tile[(x / lanes * stored_rows + y) * lanes + x % lanes]
  }
}
