// The stages of a drawing, from batches of points to the bytes of the two files.
import cores
import file_changes { Writer }
import ./camera { Camera }
import ./depth_buffer { Bins, Buffer, Cursor, Landings }
import ./disks
import ./fills { Limits }
import ./heights { visible }
import ./image { band_rows }
import ./painter
import ./pinholes { Closed }
import ./png
import ./points { Points, block_size }
import ./shading { Heights }
import ./sieve { Sieve }

// With no `heights`, the color ramp spans those that are in view.
pub data Style { limits: Limits, heights: Heights?, shade: F64 }

// What a core keeps while the scans stream past. Its size is set by the camera alone. The
// `held` points are in a section's slab, and are waiting to be drawn as one block.
pub type Exposure {
  camera: Camera,
  held: Points = Points {},
  landings: Landings = Landings {},
  sieve: Sieve?,
  bins: Bins,
  point_count: Int = 0,
  hit_count: Int = 0,
}
  claim @bins.width == @camera.buffer_width()
  claim if @sieve is some(filter) { filter.fits(@camera) }

// A picture that only has to be colored, which is done as it's saved.
pub type Developed {
  closed: Closed,
  camera: Camera,
  heights: Heights,
  shade: F64,
  pub readonly summary: Text,
}

pub fn Exposure.new(camera: Camera) -> Exposure {
  Exposure {
    camera,
    sieve: Sieve.new(camera),
    bins: Bins.new(camera.buffer_width(), camera.buffer_height()),
  }
}

// If a block has more points than this in the slab, it's quicker to project all of it.
const max_picked = block_size / 8

pub fn Exposure.add(edit self, points: Points) {
  @point_count += points.count
  if @camera.mark_slab(points, edit @landings) and @landings.count() <= max_picked {
    var cursor = Cursor.new(@landings.marks)
    while cursor.next(@landings.marks) is some(i) { @held.push(points.at(i)) }
    if @held.count > block_size - max_picked { @draw_held() }
  } else {
    @draw(points)
  }
}

// Sends all that it still has to the buffer. Returns how many points it had, and how many of those
// were in view.
fn Exposure.finish(take self) -> (Int, Int) {
  @draw_held()
  @bins.flush()
  (@point_count, @hit_count)
}

fn Exposure.draw_held(edit self) {
  @draw(@held)
  @held.count = 0
}

fn Exposure.draw(edit self, points: Points) {
  in_view = if edit @sieve is some(filter) {
    filter.project(@camera, points, edit @landings)
  } else {
    @camera.project(points, edit @landings)
    @landings.count()
  }

  if in_view == 0 { return }
  @hit_count += in_view
  @bins.add(@landings)
}

pub fn develop(take exposures: List<Exposure>, camera: Camera, style: Style) -> Developed {
  var point_count = 0, hit_count = 0
  for exposure in take exposures {
    (seen, in_view) = exposure.finish()
    point_count += seen
    hit_count += in_view
  }

  counts = "points {point_count}\nin view {hit_count}"
  centers = List.filled_by(camera.buffer_height().ceil_div(band_rows), band => Buffer.remove(band))
  closed = pinholes.close(disks.stamp(centers, camera, 2 * cores.count()), style.limits)

  // If nothing is in view, then no pixel takes a color from the ramp.
  heights = style.heights else visible(closed.image) else Heights { low: 0.0, high: 0.0 }
  filled_count = closed.mask.sum(cells => cells.size)
  Developed {
    closed,
    camera,
    heights,
    shade: style.shade,
    summary: "{counts}\nfilled pixels {filled_count}",
  }
}

pub fn Developed.write_picture(self, take out: Writer) -> Writer {
  png.encode(@camera.frame, :rgb, out, Writer.add, (top, end, edit compressor) => {
    painter.paint(
      @closed.image,
      top,
      end,
      @camera,
      @heights,
      @shade,
      row => compressor.add_row(row),
    )
  })
}

pub fn Developed.write_mask(self, take out: Writer) -> Writer {
  width = @camera.frame.width
  png.encode(@camera.frame, :gray, out, Writer.add, (top, end, edit compressor) => {
    var grays = List<u8>.filled((end - top) * width, 0)
    for cell in @closed.mask[top / band_rows] { grays[cell] = 255 }
    for row in grays.chunks(width) { compressor.add_row(row) }
  })
}
