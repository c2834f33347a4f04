// Where a point lands in the picture, and how large its dot is.
import vectors { vec3 }
import ./depth_buffer { Hit }
import ./image { Frame, Side }
import ./points { Points, Position }
import ./sample

pub type Radius = Int where 0 <= it <= 255

// A dot is `diameter` metres across, but never reaches more than `max_radius` pixels from its
// center.
pub data Dots { diameter: F64, max_radius: Radius }

type Lens = perspective | slab(thickness: F64)

// `right`, `down` and `forward` are unit vectors, and `origin` is in the middle of the picture.
pub type Camera {
  pub readonly frame: Frame,
  pub readonly dots: Dots,
  lens: Lens,
  origin: Position,
  right: Position,
  down: Position,
  forward: Position,
  pixels_per_metre: F64,  // In perspective, this is at a depth of one metre.
}

pub table BadView | message: LogLine {
  no_direction    | "--eye and --target have to be different places"
  no_length       | "--from and --to have to be different places"
  too_tall        | "the picture would be over 65535 pixels tall, so lower --width or narrow --heights"
}

// Looks from `eye` to `target` with the horizon level. Straight up or down, north is at the top.
pub fn Camera.view(
  eye: Position,
  target: Position,
  degrees: F64,
  frame: Frame,
  dots: Dots,
) -> Camera {
  forward = (target - eye).normalize() else fail BadView.no_direction
  right = forward.cross(vec3(0.0, 0.0, 1.0)).normalize() else vec3(-forward.z, 0.0, 0.0)
  Camera {
    frame,
    dots,
    lens: :perspective,
    origin: eye,
    right,
    down: forward.cross(right),
    forward,
    pixels_per_metre: F64(frame.width) / 2.0 / (degrees.to_radians() / 2.0).tan(),
  }
}

// Looks square on at an upright slab, which is centered on the line from `top_left` to
// `bottom_right`. The scale is the same across and up, so the picture's height follows from its
// width.
pub fn Camera.section(
  top_left: Position,
  bottom_right: Position,
  thickness: F64,
  width: Side,
  dots: Dots,
) -> Camera {
  across = vec3(bottom_right.x - top_left.x, bottom_right.y - top_left.y, 0.0)
  right = across.normalize() else fail BadView.no_length
  pixels_per_metre = F64(width) / across.length()
  rows = max(((top_left.z - bottom_right.z) * pixels_per_metre).round(), 1.0)
  height = Side.of(rows.to_int() else fail BadView.too_tall) else fail BadView.too_tall
  Camera {
    frame: Frame { width, height },
    dots,
    lens: :slab(thickness),
    origin: (top_left + bottom_right).scale(0.5),
    right,
    down: vec3(0.0, 0.0, -1.0),
    forward: vec3(-right.y, right.x, 0.0),
    pixels_per_metre,
  }
}

// The depth buffer has a margin, since a point just outside the picture may reach in with its dot.
pub fn Camera.buffer_width(self) -> Size { @frame.width + 2 * @dots.max_radius }

pub fn Camera.buffer_height(self) -> Size { @frame.height + 2 * @dots.max_radius }

// Returns a hit for each point that's in view, on the cell of the buffer that holds its center.
pub fn Camera.project(self, points: Points) -> List<Hit> {
  count = points.xs.size
  var cells = List.filled(count, 0), samples = List.filled(count, 0)
  @locate(points.xs, points.ys, points.zs, edit cells, edit samples)

  var hits = List<Hit>()
  hits.reserve(count)
  for i, cell in cells {
    if cell >= 0 { hits.push(Hit { cell, sample: samples[i] }) }
  }

  hits
}

// Adding this to a whole number below it leaves that number in the float's low bits. AVX2 has no
// instruction that converts to an Int.
const two_to_the_52 = F64(1 << 52)

// Finds each point's cell and sample, in a loop without branches so that it's vectorized. For a
// point that's out of view, the cell is -1 and the sample means nothing.
simd fn Camera.locate(
  self,
  xs: [F64],
  ys: [F64],
  zs: [F64],
  edit cells: [Int],
  edit samples: [Int],
) {
  require ys.size == xs.size, zs.size == xs.size, cells.size == xs.size, samples.size == xs.size

  (columns, rows) = (F64(@buffer_width()), F64(@buffer_height()))
  (origin, right, down, forward, pixels_per_metre) =
    (@origin, @right, @down, @forward, @pixels_per_metre)
  is_perspective = @lens is :perspective
  (depth_offset, max_depth) = match @lens {
    :perspective => (0.0, F64(F32.max_value()))
    :slab(thickness) => (thickness / 2.0, thickness)
  }

  for i in 0..xs.size {
    offset = vec3(xs[i], ys[i], zs[i]) - origin
    depth = offset.dot(forward) + depth_offset
    scale = pixels_per_metre / (if is_perspective { depth } else { 1.0 })
    column = offset.dot(right) * scale + columns / 2.0
    row = offset.dot(down) * scale + rows / 2.0
    is_in_view = (0.0 <= depth)
      & (depth <= max_depth)
      & (0.0 <= column)
      & (column < columns)
      & (0.0 <= row)
      & (row < rows)
    cell = Int((row.floor() * columns + column.floor() + two_to_the_52).bits() & ((1 << 52) - 1))
    cells[i] = if is_in_view { cell } else { -1 }
    samples[i] = sample.pack(F32(depth), F32(zs[i]))
  }
}

// How wide a pixel is at that depth, in metres.
pub fn Camera.pixel_size(self, depth: F64) -> F64 {
  (if @lens is :perspective { depth } else { 1.0 }) / @pixels_per_metre
}

// The radius of a dot in pixels. It must never grow with depth, which the disks module relies on.
// A section has no perspective, so there dots shrink evenly, to half their size at the back.
pub fn Camera.dot_radius(self, depth: F64) -> F64 {
  half = @dots.diameter / 2.0 * @pixels_per_metre
  radius = match @lens {
    :perspective => half / depth
    :slab(thickness) => half * (1.0 - depth / thickness / 2.0)
  }

  radius.min_ignoring_nan(F64(@dots.max_radius))
}
