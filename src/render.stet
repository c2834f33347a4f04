// The stages of a drawing, from batches of points to the bytes of the two files.
import cores
import file_changes { Writer }
import ./camera { Camera, nearer_dots_cover_more }
import ./counts { Counts }
import ./deflate { Compressor }
import ./depth_buffer { Bins, Buffer, Cursor, Landing, Landings, is_set, was_sent }
import ./disks
import ./fills { Limits }
import ./ground { Ground }
import ./heights { Heights, visible }
import ./image { Pixel, band_rows }
import ./painter
import ./pinholes { Closed }
import ./png
import ./points { Points, block_size }
import ./sample { Sample }
import ./sieve { Sieve }

// With no `heights`, the color ramp spans those that are in view.
pub data Style { limits: Limits, heights: Heights?, shade: F64 }

// What a core keeps while the scans stream past. Its size is set by the camera alone. The
// `held` points are in a section's slab, and are waiting to be drawn as one block.
pub type Exposure {
  camera: Camera,
  held: Points = Points { has_heights: true },
  landings: Landings = Landings {},
  sieve: Sieve?,
  bins: Bins,
  counts: Counts = Counts {},
}
  claim @bins.width == @camera.buffer_width(), @held.has_heights
  claim if @sieve is some(filter) { filter.fits(@camera) }

// A picture that only has to be colored, which is done as it's saved.
pub type Developed {
  closed: Closed,
  camera: Camera,
  heights: Heights,
  shade: F64,
  pub readonly counts: Counts,
}

pub fn Exposure.new(camera: Camera) -> Exposure {
  claim identical(result.camera, camera), result.held.count == 0
  claim every landing: Landing { not result.bins.holds(landing) and not result.hides(landing) }

  Exposure {
    camera,
    sieve: Sieve.new(camera),
    bins: Bins.new(camera.buffer_width(), camera.buffer_height()),
  }
}

// If a block has more points than this in the slab, it's quicker to project all of it.
const max_picked = block_size / 8

pub fn Exposure.add(edit self, points: Points) {
  claim identical(@camera, old @camera)
  claim every landing: Landing {
    is_given = (old self).is_holding(landing) or @camera.sees(points, landing)
    (if @is_holding(landing) { is_given })
      and @has_taken(old self, landing, is_given, is_given and not @is_holding(landing))
  }

  @counts.points += points.count
  if @camera.mark_slab(points, edit @landings) and @landings.count() <= max_picked {
    hold(edit @held, points, @landings, proof_only(@camera))
    if @held.count > block_size - max_picked { @draw_held() }
  } else {
    @draw(points)
  }
}

// Adds the points with their heights above the ground. Those that are left out are only counted.
pub fn Exposure.add_above(edit self, ground: Ground, points: Points) {
  (drawn, unknown_count) = ground.measure(points)
  @counts.no_ground += unknown_count
  @counts.points += points.count - drawn.count
  @add(drawn)
}

// Adds the marked points to `held`.
inline fn hold(edit held: Points, points: Points, landings: Landings, camera: ProofOnly<Camera>) {
  proved require held.has_heights
  proved require every i in 0..block_size {
    if is_set(landings.marks, i) {
      i < points.count
    } else {
      i >= points.count or camera.landing(points.point(i)) is none
    }
  }

  claim held.has_heights
  claim every landing: Landing {
    camera.sees(held, landing) == (camera.sees(old held, landing) or camera.sees(points, landing))
  }

  var cursor = Cursor.new(landings.marks)
  while cursor.next(landings.marks) is some(i) {
    invariant every k in 0..block_size {
      if cursor.has(landings.marks, k) { is_set(landings.marks, k) }
    }

    invariant every landing: Landing {
      camera.sees(held, landing)
        == (camera.sees(old held, landing) or any k in 0..points.count {
          not cursor.has(landings.marks, k) and camera.landing(points.point(k)) == landing
        })
    }

    held.push_point(points.point(i))
  }
}

// Sends all that it still has to the buffer.
fn Exposure.finish(take self) -> Counts {
  claim every landing: Landing {
    before = old self
    (if was_sent(landing) { before.bins.holds(landing) or before.is_holding(landing) })
      and (if before.bins.holds(landing) { was_sent(landing) })
      and (if before.is_holding(landing) { was_sent(landing) or before.hides(landing) })
  }

  @draw_held()
  @bins.flush()
  @counts
}

fn Exposure.draw_held(edit self) {
  claim identical(@camera, old @camera), @held.count == 0
  claim every landing: Landing {
    is_given = (old self).is_holding(landing)
    @has_taken(old self, landing, is_given, is_given)
  }

  @draw(@held)
  @held.count = 0
}

fn Exposure.draw(edit self, points: Points) {
  claim identical(@camera, old @camera), identical(@held, old @held)
  claim every landing: Landing {
    is_given = @camera.sees(points, landing)
    @has_taken(old self, landing, is_given, is_given)
  }

  in_view = if edit @sieve is some(filter) {
    filter.project(@camera, points, edit @landings)
  } else {
    @camera.project(points, edit @landings)
    @landings.count()
  }

  if in_view == 0 { return }
  @counts.in_view += in_view
  @bins.add(@landings)
}

spec fn Exposure.is_holding(self, landing: Landing) -> Bool { @camera.sees(@held, landing) }

spec fn Exposure.hides(self, landing: Landing) -> Bool {
  @sieve is some(filter) and filter.hides(landing)
}

// Whether it has gone to the buffer, or is in a bin on its way there.
spec fn Exposure.has_passed(self, landing: Landing) -> Bool {
  @bins.holds(landing) or was_sent(landing)
}

// What a call has done about one landing. It's only passed on if it `is_given` to the call, and it
// has to be if it `is_due`, unless it was hidden. It only becomes hidden behind one that's passed
// on.
spec fn Exposure.has_taken(
  self,
  before: Exposure,
  landing: Landing,
  is_given: Bool,
  is_due: Bool,
) -> Bool {
  (if @has_passed(landing) { before.bins.holds(landing) or is_given })
    and (if before.bins.holds(landing) or is_due and not before.hides(landing) {
      @has_passed(landing)
    })
    and if @hides(landing) and not before.hides(landing) {
      any other: Landing { @has_passed(other) and other.covers(landing) }
    }
}

// This is all that a core does with its blocks of points. Nothing calls it, as it's only here to be
// proved.
pub fn no_point_is_lost(camera: Camera, blocks: [Points]) {
  // Each point that's in view reaches the depth buffer, or one that's no farther reaches its cell.
  claim every landing: Landing {
    if is_seen(camera, blocks, landing) {
      any sent: Landing { was_sent(sent) and sent.covers(landing) }
    }
  }

  // Nothing else reaches it.
  claim every landing: Landing {
    if was_sent(landing) { is_seen(camera, blocks, landing) }
  }

  var exposure = Exposure.new(camera)
  for done, points in blocks {
    invariant every landing: Landing {
      if exposure.has_passed(landing) or exposure.is_holding(landing) {
        is_seen(camera, blocks[..done], landing)
      }
    }

    invariant every landing: Landing {
      if exposure.hides(landing)
          or is_seen(camera, blocks[..done], landing) and not exposure.is_holding(landing) {
        any other: Landing { exposure.has_passed(other) and other.covers(landing) }
      }
    }

    exposure.add(points)
  }

  _ = exposure.finish()
}

spec fn is_seen(camera: Camera, blocks: [Points], landing: Landing) -> Bool {
  any points in blocks { camera.sees(points, landing) }
}

pub fn develop(take exposures: List<Exposure>, camera: Camera, style: Style) -> Developed {
  var total = Counts {}
  for exposure in take exposures { total.add(exposure.finish()) }

  centers = List.filled_by(camera.buffer_height().ceil_div(band_rows), band => Buffer.remove(band))
  closed = stamp_and_close(centers, camera, style.limits, 2 * cores.count())

  // If nothing in view has a height, then no pixel takes a color from the ramp.
  heights = style.heights else visible(closed.image) else Heights { low: 0.0, high: 0.0 }
  total.filled_pixels = closed.mask.sum(cells => cells.size)
  Developed { closed, camera, heights, shade: style.shade, counts: total }
}

fn stamp_and_close(
  take centers: List<List<Sample>>,
  camera: Camera,
  limits: Limits,
  at_once: Size,
) -> Closed {
  spec buffer = old centers
  spec margin = camera.dots.max_radius
  claim result.image.frame == camera.frame

  // A pixel that wasn't filled in shows the nearest dot that covers it.
  claim every pixel: Pixel {
    if camera.frame.has(pixel) and not result.is_filled(pixel) {
      disks.is_in_front(buffer, camera, pixel.x, pixel.y, result.image.sample_at(pixel))
    }
  }

  // No point that lost the depth test would have shown there, if its dot had been stamped too.
  claim every pixel: Pixel, column: Int, row: Int, hidden: Sample {
    if camera.frame.has(pixel)
        and not result.is_filled(pixel)
        and hidden >= disks.center_at(buffer, camera.buffer_width(), column, row)
        and camera.covers(hidden, pixel.x + margin - column, pixel.y + margin - row) {
      result.image.sample_at(pixel) <= hidden
    }
  } by {
    center = disks.center_at(buffer, camera.buffer_width(), column, row)
    nearer_dots_cover_more(
      camera,
      center,
      hidden,
      pixel.x + margin - column,
      pixel.y + margin - row,
    )
    prove disks.is_covering(buffer, camera, column, row, pixel.x, pixel.y)
  }

  pinholes.close(disks.stamp(centers, camera, at_once), limits)
}

pub fn Developed.write_picture(self, take out: Writer) -> Writer {
  png.encode(@camera.frame, :rgb, out, Writer.add, (top, end, edit compressor) => {
    painter.paint(
      @closed.image,
      top,
      end,
      @camera,
      @heights,
      @shade,
      row => compressor.add_row(row),
    )
  })
}

pub fn Developed.write_mask(self, take out: Writer) -> Writer {
  png.encode(@closed.image.frame, :gray, out, Writer.add, (top, end, edit compressor) => {
    add_mask_rows(@closed, top, end, edit compressor)
  })
}

fn add_mask_rows(closed: Closed, top: Size, end: Size, edit compressor: Compressor) {
  // Each row is added once and in order, and is white where a pixel was filled in and black
  // elsewhere.
  claim Compressor.add_row.calls.size == end - top
  claim before Compressor.add_row(_, row) {
    is_mask_row(closed, top + Compressor.add_row.calls.size, row)
  }

  width = closed.image.frame.width
  grays = closed.grays(top, end)
  for y in top..end {
    invariant Compressor.add_row.calls.size == y - top

    row = grays.chunk(y - top, width)
    prove is_mask_row(closed, y, row)
    compressor.add_row(row)
  }
}

spec fn is_mask_row(closed: Closed, y: Int, row: [u8]) -> Bool {
  row.size == closed.image.frame.width and every pixel: Pixel {
    if pixel.y == y and pixel.x < row.size {
      row[pixel.x] == if closed.is_filled(pixel) { 255 } else { 0 }
    }
  }
}
