// Where a point lands in the picture, and how large its dot is.
import vectors { vec3 }
import ./depth_buffer { GroupStart, Landing, Landings, is_set }
import ./image { Frame, Side }
import ./points { Point, Points, Position, block_size, slack }
import ./sample { Sample }

pub type Radius = Int where 0 <= it <= 255

// A dot is `diameter` metres across, but never reaches more than `max_radius` pixels from its
// center.
pub data Dots { diameter: F64 where it >= 0.0, max_radius: Radius }

// A depth counts from the front face, and beyond this an F32 would soon stop telling millimetres
// apart.
pub type Thickness = F64 where 0.0 < it <= 10_000.0, "has to be above 0, and at most 10000"

type Lens = perspective | slab(thickness: Thickness)

// `right`, `down` and `forward` are unit vectors, and `origin` is in the middle of the picture.
pub type Camera {
  pub readonly frame: Frame,
  pub readonly dots: Dots,
  lens: Lens,
  origin: Position,
  right: Position,
  down: Position,
  forward: Position,
  pixels_per_metre: F64,  // In perspective, this is at a depth of one metre.
} where pixels_per_metre >= 0.0

pub table BadView | message: LogLine {
  no_direction    | "--eye and --target have to be different places"
  no_length       | "--from and --to have to be different places"
  too_tall        | "the picture would be over 65535 pixels tall, so lower --width or narrow --heights"
}

// Looks from `eye` to `target` with the horizon level. Straight up or down, north is at the top.
pub fn Camera.view(
  eye: Position,
  target: Position,
  degrees: F64,
  frame: Frame,
  dots: Dots,
) -> Camera {
  forward = (target - eye).normalize() else fail BadView.no_direction
  right = forward.cross(vec3(0.0, 0.0, 1.0)).normalize() else vec3(-forward.z, 0.0, 0.0)
  Camera {
    frame,
    dots,
    lens: :perspective,
    origin: eye,
    right,
    down: forward.cross(right),
    forward,
    pixels_per_metre: F64(frame.width) / 2.0 / (degrees.to_radians() / 2.0).tan(),
  }
}

// Looks square on at an upright slab, which is centered on the line from `top_left` to
// `bottom_right`. The scale is the same across and up, so the picture's height follows from its
// width. Each pixel includes its left side and its bottom.
pub fn Camera.section(
  top_left: Position,
  bottom_right: Position,
  thickness: Thickness,
  width: Side,
  dots: Dots,
) -> Camera {
  across = vec3(bottom_right.x - top_left.x, bottom_right.y - top_left.y, 0.0)
  right = across.normalize() else fail BadView.no_length
  pixels_per_metre = F64(width) / across.length()
  rows = max(((top_left.z - bottom_right.z - slack) * pixels_per_metre).ceil(), 1.0)
  height = Side.of(rows.to_int() else fail BadView.too_tall) else fail BadView.too_tall
  bottom_left = vec3(top_left.x, top_left.y, bottom_right.z)
  up = vec3(0.0, 0.0, 1.0)
  to_middle = (across + up.scale(rows / pixels_per_metre)).scale(0.5)
  Camera {
    frame: Frame { width, height },
    dots,
    lens: :slab(thickness),
    origin: bottom_left + to_middle - (right + up).scale(slack),
    right,
    down: vec3(0.0, 0.0, -1.0),
    forward: vec3(-right.y, right.x, 0.0),
    pixels_per_metre,
  }
}

// The depth buffer has a margin, since a point just outside the picture may reach in with its dot.
pub inline fn Camera.buffer_width(self) -> Size { @frame.width + 2 * @dots.max_radius }

pub fn Camera.buffer_height(self) -> Size { @frame.height + 2 * @dots.max_radius }

// Where a point lands, if it's in view. The vector code is proved to agree with this.
pub spec fn Camera.landing(self, point: Point) -> Landing? {
  opaque
  position = point.position
  (depth, column, row) = (@depth_of(position), @column_of(position), @row_of(position))
  if not @is_in_view(depth, column, row) { return none }
  Landing.of(
    @buffer_width(),
    whole_pixels(column),
    whole_pixels(row),
    depth_bits(depth),
    point.height.ordered_bits(),
  )
}

spec fn Camera.depth_of(self, position: Position) -> F64 {
  (position - @origin).dot(@forward) + match @lens {
    :perspective => 0.0
    :slab(thickness) => thickness / 2.0
  }
}

spec fn Camera.scale_at(self, depth: F64) -> F64 {
  if @lens is :perspective { @pixels_per_metre / depth } else { @pixels_per_metre }
}

spec fn Camera.column_of(self, position: Position) -> F64 {
  (position - @origin).dot(@right) * @scale_at(@depth_of(position)) + F64(@buffer_width()) / 2.0
}

spec fn Camera.row_of(self, position: Position) -> F64 {
  (position - @origin).dot(@down) * @scale_at(@depth_of(position)) + F64(@buffer_height()) / 2.0
}

spec fn Camera.is_in_view(self, depth: F64, column: F64, row: F64) -> Bool {
  (min_depth, max_depth) = match @lens {
    :perspective => (0.0, F64(F32.max_value()))
    :slab(thickness) => (-slack, thickness + slack)
  }

  min_depth <= depth <= max_depth
    and 0.0 <= column < F64(@buffer_width())
    and 0.0 <= row < F64(@buffer_height())
}

// Whether one of the points lands there.
pub spec fn Camera.sees(self, points: Points, landing: Landing) -> Bool {
  any i in 0..points.count { @landing(points.point(i)) == landing }
}

// Whether point `i` is marked just if it's in view, and then has its landing, inside the buffer.
pub spec fn Camera.has_projected(self, points: Points, landings: Landings, i: Int) -> Bool {
  0 <= i < block_size
    and landings.at(@buffer_width(), i) == @landing(points.point(i))
    and if is_set(landings.marks, i) {
      landings.columns[i] < @buffer_width() and landings.rows[i] < @buffer_height()
    }
}

// Whether just those of the points that are in view are marked, each with its landing.
pub spec fn Camera.has_projected_all(self, points: Points, landings: Landings) -> Bool {
  every i in 0..block_size {
    if i < points.count {
      @has_projected(points, landings, i)
    } else {
      not is_set(landings.marks, i)
    }
  }
}

// Marks the points that are between a section's faces, at a fraction of what `project` costs.
// Returns false, and does nothing, if this isn't a section.
pub simd fn Camera.mark_slab(self, points: Points, edit landings: Landings) -> Bool {
  claim result == (@lens is :slab(..))
  claim if result {
    every i in 0..block_size {
      if is_set(landings.marks, i) {
        i < points.count
      } else {
        i >= points.count or @landing(points.point(i)) is none
      }
    }
  }

  :slab(thickness) = @lens else return false
  (origin, forward) = (@origin, @forward)
  for group in 0..block_size / 8 {
    invariant every i in 0..8 * group {
      is_set(landings.marks, i) or @landing(points.point(i)) is none
    }

    first = 8 * group
    var depths = [0.0; 8]
    for k in 0..8 {
      depths[k] = (points.at(first + k) - origin).dot(forward) + thickness / 2.0
    }

    depth_buffer.set_eight(
      edit landings.marks,
      first,
      k => (-slack <= depths[k]) & (depths[k] <= thickness + slack),
    )
  }

  landings.unmark_from(points.count)
  true
}

// Finds the cell of the buffer that holds each point's center, and which of them are in view.
pub simd fn Camera.project(self, points: Points, edit landings: Landings) {
  claim @has_projected_all(points, landings)

  for group in 0..(points.count + 15) / 16 {
    invariant every i in 0..16 * group { @has_projected(points, landings, i) }

    @project_group(points, 16 * group, edit landings)
  }

  landings.unmark_from(points.count)
}

// Does that for the group of points from `first` on, even those beyond the count.
pub inline fn Camera.project_group(
  self,
  points: Points,
  first: GroupStart,
  edit landings: Landings,
) {
  require first % 16 == 0
  claim every i in first..first + 16 { @has_projected(points, landings, i) }
  claim every i in 0..first { landings.is_same_at(old landings, i) }

  (columns, rows) = (F64(@buffer_width()), F64(@buffer_height()))
  (origin, right, down, forward) = (@origin, @right, @down, @forward)
  (depth_offset, min_depth, max_depth) = match @lens {
    :perspective => (0.0, 0.0, F64(F32.max_value()))
    :slab(thickness) => (thickness / 2.0, -slack, thickness + slack)
  }

  var depths = [0.0; 16], across = [0.0; 16], below = [0.0; 16]
  for k in 0..16 {
    offset = points.at(first + k) - origin
    depths[k] = offset.dot(forward) + depth_offset
    across[k] = offset.dot(right)
    below[k] = offset.dot(down)
  }

  var scales = [@pixels_per_metre; 16]
  if @lens is :perspective {
    for k in 0..16 { scales[k] /= depths[k] }
  }

  for k in 0..16 {
    across[k] = across[k] * scales[k] + columns / 2.0
    below[k] = below[k] * scales[k] + rows / 2.0
  }

  prove every k in 0..16 { identical(across[k], @column_of(points.at(first + k))) }
  prove every k in 0..16 { identical(below[k], @row_of(points.at(first + k))) }
  for half in 0..2 {
    invariant every k in 0..8 * half {
      is_set(landings.marks, first + k) == @is_in_view(depths[k], across[k], below[k])
    }

    depth_buffer.set_eight(edit landings.marks, first + 8 * half, k => {
      (depth, column, row) = (depths[8 * half + k], across[8 * half + k], below[8 * half + k])
      (min_depth <= depth)
        & (depth <= max_depth)
        & (0.0 <= column)
        & (column < columns)
        & (0.0 <= row)
        & (row < rows)
    })
  }

  for k in 0..16 { landings.columns[first + k] = whole_pixels(across[k]) }
  for k in 0..16 { landings.rows[first + k] = whole_pixels(below[k]) }
  for k in 0..16 { landings.depths[first + k] = depth_bits(depths[k]) }
  if points.has_heights {
    for k in 0..16 {
      landings.heights[first + k] = points.heights[first + k].ordered_bits()
    }
  } else {
    for k in 0..16 {
      landings.heights[first + k] = F32(points.zs[first + k]).ordered_bits()
    }
  }

  prove every i in first..first + 16 { @has_projected(points, landings, i) } by {
    k = i - first
    prove is_set(landings.marks, first + k) == @is_in_view(depths[k], across[k], below[k])
    stays_inside(across[k], @buffer_width())
    stays_inside(below[k], @buffer_height())
  }
}

proof fn stays_inside(place: F64, size: Int) {
  require 0 < size < 1 << 17
  claim if 0.0 <= place < F64(size) { whole_pixels(place) < size }
}

// The limits only affect points that are out of view.
inline fn whole_pixels(place: F64) -> u32 { u32(place.to_int_clamped(0, 1 << 17)) }

// A point that's just in front of a section is on its face.
inline fn depth_bits(depth: F64) -> u32 {
  rounded = F32(depth)
  (if rounded > 0.0 { rounded } else { 0.0 }).bits()
}

// In any section, a point whose depth is 1.5 mm less wins, whatever their heights. That leaves
// the rest of the 2 mm that are promised for rounding in `depth_of`.
pub proof fn nearer_wins_in_a_section(camera: Camera, near: Point, far: Point) {
  require camera.lens is :slab(_)
  require camera.depth_of(far.position) - camera.depth_of(near.position) >= 0.0015
  claim if camera.landing(near) is some(front) and camera.landing(far) is some(back) {
    front.sample < back.sample
  }

  unfold camera.landing(near)
  unfold camera.landing(far)
  if camera.landing(near) is not none and camera.landing(far) is not none {
    millimetres_are_kept(camera.depth_of(near.position), camera.depth_of(far.position))
  }
}

proof fn millimetres_are_kept(near: F64, far: F64) {
  require -slack <= near <= 10_001.0, -slack <= far <= 10_001.0, far - near >= 0.0015
  claim depth_bits(near) < depth_bits(far)

  // Rounding moves the nearer one by less than half of what's between them.
  prove (F64(F32(near)) - near).abs() <= 0.0007

  // It moves the farther one no more, so they can't meet.
  prove (F64(F32(far)) - far).abs() <= 0.0007
  prove F32(near) < F32(far)
}

// How wide a pixel is at that depth, in metres.
pub fn Camera.pixel_size(self, depth: F64) -> F64 {
  (if @lens is :perspective { depth } else { 1.0 }) / @pixels_per_metre
}

// The radius of a dot in pixels. A section has no perspective, so there dots shrink evenly, to half
// their size at the back.
pub fn Camera.dot_radius(self, depth: F64) -> F64 {
  half = @dots.diameter / 2.0 * @pixels_per_metre
  radius = match @lens {
    :perspective => half / depth
    :slab(thickness) => half * shrinkage(depth, thickness)
  }

  radius.min_ignoring_nan(F64(@dots.max_radius))
}

// The search for size brackets also asks far behind the slab, where the ratio may be infinite.
inline fn shrinkage(depth: F64, thickness: Thickness) -> F64 {
  1.0 - (depth / thickness).min_ignoring_nan(2.0) / 2.0
}

// The radius of a sample's dot.
pub spec fn Camera.radius_of(self, dot: Sample) -> F64 {
  opaque
  @dot_radius(F64(sample.depth(dot)))
}

// Rounding this down loses nothing, since the square of a distance between pixels is whole.
pub inline fn Camera.squared_radius(self, dot: Sample) -> Int {
  claim result == @squared_radius_of(dot)

  radius = @dot_radius(F64(sample.depth(dot)))
  (radius * radius).to_int_clamped(0, @dots.max_radius * @dots.max_radius)
}

pub spec fn Camera.squared_radius_of(self, dot: Sample) -> Int {
  opaque
  (@radius_of(dot) * @radius_of(dot)).to_int_clamped(0, @dots.max_radius * @dots.max_radius)
}

// Whether a dot covers the pixel that's so far from its center.
pub spec fn Camera.covers(self, dot: Sample, across: Int, down: Int) -> Bool {
  opaque
  dot < sample.empty and across * across + down * down <= @squared_radius_of(dot)
}

// Of two dots with the same center, the nearer hides the other completely.
pub proof fn nearer_dots_cover_more(
  camera: Camera,
  near: Sample,
  far: Sample,
  across: Int,
  down: Int,
) {
  require near <= far, camera.covers(far, across, down)
  claim camera.covers(near, across, down)

  camera.nearer_dots_are_no_smaller(near, far)
}

pub proof fn Camera.nearer_dots_are_no_smaller(self, near: Sample, far: Sample) {
  require near <= far < sample.empty
  claim @squared_radius_of(far) <= @squared_radius_of(near) <= @dots.max_radius * @dots.max_radius

  dots_never_grow(self, near, far)
  (large, small) = (@radius_of(near), @radius_of(far))
  prove small * small <= small * large <= large * large
}

// A dot's radius never grows with depth, and is within its limit.
pub proof fn dots_never_grow(camera: Camera, near: Sample, far: Sample) {
  require near <= far < sample.empty
  claim 0.0 <= camera.radius_of(far) <= camera.radius_of(near) <= F64(camera.dots.max_radius)

  sample.smaller_is_no_deeper(near, far)
  prove sample.depth(far) <= F32.max_value()
  (a, b) = (F64(sample.depth(near)), F64(sample.depth(far)))
  prove 0.0 <= a <= b
  prove a.bits() < 1 << 63
  unfold camera.radius_of(near)
  unfold camera.radius_of(far)
  half = camera.dots.diameter / 2.0 * camera.pixels_per_metre
  if camera.lens is :slab(thickness) {
    prove 0.0 <= a / thickness <= b / thickness
    (large, small) = (shrinkage(a, thickness), shrinkage(b, thickness))
    prove 0.0 <= small <= large <= 1.0
    prove if 0.0 <= half < F64.infinity() { 0.0 <= half * small <= half * large }
  }

  cases camera.lens, half.is_nan(), half == 0.0, half == F64.infinity()
}
