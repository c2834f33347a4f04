// Turns the centers in the depth buffer into dots.
//
// Of the points whose centers share a pixel, the nearest has the largest dot, and so hides the
// others completely. Stamping only that one, once the scan has ended, makes the same picture as
// stamping every point would, and the work no longer depends on how many points there were.
//
// The picture is stamped a tile at a time, in layers from the largest dots to the smallest. Each
// layer is behind those before it, so it can skip the dots that touch no pixel that's still empty.
// A tile skips the whole layer if all the centers within its reach are behind it.
import parallel
import ./camera { Camera }
import ./image { Image, band_rows }
import ./layers { Layer, are_layers }
import ./sample { Sample }
import ./tiles { Tile, patch_rows, stored_rows, tile_width }

// A dot covers each pixel whose distance from the center pixel is no more than its radius.
// `centers` is the depth buffer's bands. It stamps `at_once` bands at a time, and reuses those that
// it's done with, so there's never much more than one image in memory.
pub fn stamp(take centers: List<List<Sample>>, camera: Camera, at_once: Size) -> Image {
  layers = layers.of(camera)
  fronts = parallel.map(centers, band => fronts_of(band, camera.buffer_width()))
  count = camera.frame.height.ceil_div(band_rows)
  var bands = List<List<Sample>>(), spares = List<List<Sample>>()
  for first in 0..count by at_once {
    end = min(first + at_once, count)
    for band in first..end {
      last = ((band + 1) * band_rows - 1 + 2 * camera.dots.max_radius) / band_rows
      is_blank = centers[band..].first_items(last + 1 - band).all(cells => cells.is_empty())
      size = band_rows * camera.frame.width
      var samples: List<Sample> = if is_blank {
        []
      } else {
        spares.pop() else List<Sample>.filled(size, 0)
      }

      samples.truncate(size)
      bands.push(samples)
    }

    bands[first..].parallel_each((index, edit band) => {
      if not band.is_empty() {
        stamp_band(edit band, (first + index) * band_rows, centers, fronts, camera, layers)
      }
    })

    for edit used in centers[first..end] {
      if not used.is_empty() { spares.push(used.take()) }
    }
  }

  Image.new(camera.frame, bands)
}

// The nearest center in each tile of one of the buffer's bands.
simd fn fronts_of(band: [Sample], stride: Size) -> List<Sample> {
  var fronts = List<Sample>.filled(stride.ceil_div(tile_width), sample.empty)
  for row in band.chunks(stride) {
    for tile, edit front in fronts {
      var nearest = front
      for center in row.chunk_up_to(tile, tile_width) { nearest = min(nearest, center) }
      front = nearest
    }
  }

  fronts
}

// No center in that rectangle of the buffer is nearer than this.
fn front_of(fronts: [List<Sample>], left: Size, top: Size, width: Size, height: Size) -> Sample {
  var nearest: Sample = sample.empty
  for band in fronts[top / band_rows..(top + height).ceil_div(band_rows)] {
    for front in band[left / tile_width..(left + width).ceil_div(tile_width)] {
      nearest = min(nearest, front)
    }
  }

  nearest
}

// `band` is the picture's rows from `top` on. Its dots are centered up to a margin outside it.
simd fn stamp_band(
  edit band: [Sample],
  top: Size,
  centers: [List<Sample>],
  fronts: [List<Sample>],
  camera: Camera,
  layers: [Layer],
) {
  proved require are_layers(camera, layers)

  (width, margin, stride) = (camera.frame.width, camera.dots.max_radius, camera.buffer_width())
  rows = min(band_rows, camera.frame.height - top)
  var tile: Tile = [0; tile_width * stored_rows], open = [u64(0); band_rows / patch_rows]
  for left in 0..width by tile_width {
    columns = min(tile_width, width - left)
    tile.fill(sample.empty)
    open.fill(~u64(0) >> (tile_width - columns))
    for layer in layers {
      reach = layer.reach
      (x, above) = (left + margin - reach, top + margin - reach)
      if front_of(fronts, x, above, columns + 2 * reach, rows + 2 * reach) >= layer.end { continue }

      var has_changed = false
      for y in -reach..rows + reach {
        var wanted: u64 = 0
        for patch in max(y - reach, 0) / patch_rows..min(y + reach, rows - 1) / patch_rows + 1 {
          wanted |= open[patch]
        }

        buffer_row: Size = top + y + margin
        cells = centers[buffer_row / band_rows][..]
        if wanted == 0 or cells.is_empty() { continue }
        row = cells.chunk(buffer_row % band_rows, stride)[x..]
        has_changed |= tiles.stamp_row(edit tile, row, y, wanted, layer, camera)
      }

      if has_changed and not tiles.find_open(tile, edit open) { break }
    }

    for y in 0..rows {
      tiles.copy_row(tile, y, edit band[y * width + left..][..columns])
    }
  }
}
