// Why no dot that's skipped could have shown.
part of disks

spec fn shown_at(band: [Sample], width: Int, x: Int, y: Int) -> Sample {
  opaque
  band.get(y * width + x) else sample.empty
}

spec fn is_stamped(centers: [List<Sample>], camera: Camera, number: Int, band: [Sample]) -> Bool {
  opaque
  every pixel: Pixel {
    if camera.frame.has(pixel) and pixel.y / band_rows == number {
      is_in_front(
        centers,
        camera,
        pixel.x,
        pixel.y,
        band.get(camera.frame.cell_of(pixel)) else sample.empty,
      )
    }
  }
}

// Whether the buffer's bands from `first` on haven't been reused.
spec fn is_intact(buffer: [List<Sample>], centers: [List<Sample>], first: Int) -> Bool {
  centers.size == buffer.size
    and every band in 0..centers.size { band < first or centers[band] == buffer[band] }
}

// Whether no center in the band's first `rows` rows is nearer than its tile's front.
spec fn is_front(band: [Sample], stride: Int, fronts: [Sample], rows: Int) -> Bool {
  fronts.size == stride.ceil_div(tile_width) and every y in 0..rows {
    every x in 0..stride { fronts[x / tile_width] <= shown_at(band, stride, x, y) }
  }
}

spec fn are_fronts(centers: [List<Sample>], stride: Int, fronts: [List<Sample>]) -> Bool {
  fronts.size == centers.size
    and every band in 0..centers.size { is_front(centers[band], stride, fronts[band], band_rows) }
}

spec fn front_at(fronts: [List<Sample>], band: Int, tile: Int) -> Sample {
  opaque
  if not 0 <= band < fronts.size { return sample.empty }
  fronts[band].get(tile) else sample.empty
}

// Whether a pixel is open and empty, or else has a dot that covers it and is nearer than `end`.
spec fn is_sound(
  tile: Tile,
  open: Open,
  area: Area,
  centers: [List<Sample>],
  camera: Camera,
  end: Int,
  x: Int,
  y: Int,
) -> Bool {
  shown = at(tile, x, y)
  is_real(centers, camera, area.left + x, area.top + y, shown)
    and if shown == sample.empty { is_open(open, x, y) } else { shown < end }
}

// Whether the tile is as if all the dots nearer than `end` had been stamped on it.
spec fn is_stamped_up_to(
  tile: Tile,
  open: Open,
  area: Area,
  centers: [List<Sample>],
  camera: Camera,
  end: Int,
) -> Bool {
  opaque
  every x in 0..area.columns {
    every y in 0..area.rows {
      is_sound(tile, open, area, centers, camera, end, x, y)
        and hides_all(centers, camera, area.left + x, area.top + y, at(tile, x, y), end)
    }
  }
}

// Whether no dot of this bracket that's centered above the buffer's row `next`, nor any of an
// earlier bracket, covers the pixel and is nearer than `shown`.
spec fn hides_above(
  centers: [List<Sample>],
  camera: Camera,
  bracket: Bracket,
  next: Int,
  x: Int,
  y: Int,
  shown: Sample,
) -> Bool {
  opaque
  every column: Int, row: Int {
    if is_covering(centers, camera, column, row, x, y) {
      center_at(centers, camera.buffer_width(), column, row)
        >= min(shown, if row < next { bracket.end } else { bracket.nearest })
    }
  }
}

// The same for the tile, partway through a bracket. A pixel that isn't open is in front of all of
// it.
spec fn is_stamped_above(
  tile: Tile,
  open: Open,
  area: Area,
  centers: [List<Sample>],
  camera: Camera,
  bracket: Bracket,
  next: Int,
) -> Bool {
  opaque
  every x in 0..area.columns {
    every y in 0..area.rows {
      is_sound(tile, open, area, centers, camera, bracket.end, x, y)
        and (is_open(open, x, y) or at(tile, x, y) < bracket.nearest)
        and hides_above(
          centers,
          camera,
          bracket,
          area.top + camera.dots.max_radius + next,
          area.left + x,
          area.top + y,
          at(tile, x, y),
        )
    }
  }
}

spec fn is_finished(tile: Tile, area: Area, centers: [List<Sample>], camera: Camera) -> Bool {
  every x in 0..area.columns {
    every y in 0..area.rows {
      is_in_front(centers, camera, area.left + x, area.top + y, at(tile, x, y))
    }
  }
}

proof fn skips_a_bracket(
  tile: Tile,
  open: Open,
  area: Area,
  centers: [List<Sample>],
  fronts: [List<Sample>],
  camera: Camera,
  bracket: Bracket,
) {
  spec (margin, reach) = (camera.dots.max_radius, bracket.reach)

  require is_within_reach(camera, bracket.nearest, reach), bracket.nearest < bracket.end
  require is_stamped_up_to(tile, open, area, centers, camera, bracket.nearest),
    are_fronts(centers, camera.buffer_width(), fronts)
  require every row in area.top + margin - reach..area.top + margin + area.rows + reach {
    every column in area.left + margin - reach..area.left + margin + area.columns + reach {
      bracket.end <= front_at(fronts, row / band_rows, column / tile_width)
    }
  }

  claim is_stamped_up_to(tile, open, area, centers, camera, bracket.end)

  prove every column: Int, row: Int {
    front_at(fronts, row / band_rows, column / tile_width)
      <= center_at(centers, camera.buffer_width(), column, row)
  } by {
    unfold shown_at(centers[row / band_rows], camera.buffer_width(), column, row % band_rows)
  }
}

proof fn skips_a_row(
  tile: Tile,
  open: Open,
  area: Area,
  centers: [List<Sample>],
  camera: Camera,
  bracket: Bracket,
  next: Int,
) {
  spec (row, reach) = (area.top + camera.dots.max_radius + next, bracket.reach)

  require is_within_reach(camera, bracket.nearest, reach), 0 <= row < centers.size * band_rows
  require is_stamped_above(tile, open, area, centers, camera, bracket, next)
  require centers[row / band_rows].is_empty() or every x in 0..area.columns {
    every y in max(next - reach, 0)..min(next + reach + 1, area.rows) { not is_open(open, x, y) }
  }

  claim is_stamped_above(tile, open, area, centers, camera, bracket, next + 1)
}

proof fn stamps_a_row(
  before: Tile,
  after: Tile,
  open: Open,
  area: Area,
  centers: [List<Sample>],
  camera: Camera,
  bracket: Bracket,
  next: Int,
  dots: [Sample],
  wanted: u64,
) {
  spec (margin, reach, stride) = (camera.dots.max_radius, bracket.reach, camera.buffer_width())
  spec (left, row) = (area.left + margin - reach, area.top + margin + next)

  require is_within_reach(camera, bracket.nearest, reach), -256 < next < 512
  require is_stamped_above(before, open, area, centers, camera, bracket, next)
  require dots.size == stride - left,
    every index in 0..dots.size { dots[index] == center_at(centers, stride, left + index, row) }
  require every x in 0..area.columns {
    every y in max(next - reach, 0)..min(next + reach + 1, area.rows) {
      if is_open(open, x, y) { has_bit(wanted, x) }
    }
  }

  require tiles.is_from_row(before, after, dots, next, bracket, camera)
  require every index in 0..dots.size {
    tiles.has_stamped(after, dots, index, next, wanted, bracket, camera)
  }

  claim is_stamped_above(after, open, area, centers, camera, bracket, next + 1)

  prove every x: Int, y: Int {
    if 0 <= x < area.columns and 0 <= y < area.rows {
      is_real(centers, camera, area.left + x, area.top + y, at(after, x, y))
    }
  }

  prove every x: Int, y: Int {
    if 0 <= x < area.columns and 0 <= y < area.rows {
      hides_above(centers, camera, bracket, row + 1, area.left + x, area.top + y, at(after, x, y))
    }
  } by {
    prove every column: Int {
      dot = center_at(centers, stride, column, row)
      if is_covering(centers, camera, column, row, area.left + x, area.top + y)
          and bracket.nearest <= dot < bracket.end {
        at(after, x, y) <= dot
      }
    }
  }
}

proof fn ends_a_bracket(
  tile: Tile,
  open: Open,
  area: Area,
  centers: [List<Sample>],
  camera: Camera,
  bracket: Bracket,
) {
  spec next = area.rows + bracket.reach

  require is_within_reach(camera, bracket.nearest, bracket.reach), bracket.nearest < bracket.end
  require is_stamped_above(tile, open, area, centers, camera, bracket, next)

  claim is_stamped_up_to(tile, open, area, centers, camera, bracket.end)
}

// No later bracket can show on a tile that has no empty pixel.
proof fn finishes(
  tile: Tile,
  open: Open,
  area: Area,
  centers: [List<Sample>],
  camera: Camera,
  end: Int,
) {
  require is_stamped_up_to(tile, open, area, centers, camera, end)
  require every x in 0..area.columns {
    every y in 0..area.rows { at(tile, x, y) <= end }
  }

  claim is_finished(tile, area, centers, camera)
}

proof fn stays_blank(centers: [List<Sample>], camera: Camera, band: Size) {
  spec last = ((band + 1) * band_rows - 1 + 2 * camera.dots.max_radius) / band_rows

  require every near in band..min(last + 1, centers.size) { centers[near].is_empty() }

  claim is_stamped(centers, camera, band, [])

  dot_sizes.all_are_within_limit(camera)
}

// The buffer's margin puts every center that can reach a band in the same band or a later one.
proof fn only_needs_later_bands(
  buffer: [List<Sample>],
  centers: [List<Sample>],
  camera: Camera,
  number: Int,
  band: [Sample],
) {
  require is_intact(buffer, centers, number), is_stamped(centers, camera, number, band)
  claim is_stamped(buffer, camera, number, band)

  dot_sizes.all_are_within_limit(camera)
  stride = camera.buffer_width()
  prove every pixel: Pixel, shown: Sample {
    if pixel.y / band_rows == number and is_in_front(centers, camera, pixel.x, pixel.y, shown) {
      is_in_front(buffer, camera, pixel.x, pixel.y, shown)
    }
  } by {
    prove every column: Int, row: Int {
      if row >= pixel.y {
        center_at(centers, stride, column, row) == center_at(buffer, stride, column, row)
      }
    }
  }
}
