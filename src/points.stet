// A block of measured points. x runs east, y north and z up, in metres.
import vectors { Vec3, vec3 }

// A double, since survey coordinates run to millions of metres and are measured to a millimetre.
pub type Position = Vec3<F64>

// Scans and options are in decimals, which put many points exactly on a section's faces, and on the
// lines between pixels, cells and layers. This many metres is more than rounding moves them, and
// less than any scanner can measure.
pub const slack = 1e-6

// A block stays in the fastest cache from the time that it's decoded until it has been projected.
pub const block_size = 256

pub type Count = Int where 0 <= it <= block_size

// A point as it's drawn. Its `height` gives its color, and settles ties in depth.
pub data Point { position: Position, height: F32 }

// Each axis has an array of its own, so that a loop can work on several points at once. What's
// beyond `count` means nothing. The `classes` are those of LAS, where 0 is never classified.
// Unless it `has_heights`, each point's height is its z.
pub data Points {
  xs: [F64; block_size] = [0.0; block_size],
  ys: [F64; block_size] = [0.0; block_size],
  zs: [F64; block_size] = [0.0; block_size],
  classes: [u8; block_size] = [0; block_size],
  heights: [F32; block_size] = [0.0; block_size],
  has_heights: Bool = false,
  count: Count = 0,
}

pub inline fn Points.at(self, index: Size) -> Position { vec3(@xs[index], @ys[index], @zs[index]) }

pub inline fn Points.point(self, index: Size) -> Point {
  Point {
    position: @at(index),
    height: if @has_heights { @heights[index] } else { F32(@zs[index]) },
  }
}

pub inline fn Points.push(edit self, position: Position) {
  require @count < block_size

  (@xs[@count], @ys[@count], @zs[@count]) = (position.x, position.y, position.z)
  @count += 1
}

pub inline fn Points.push_point(edit self, point: Point) {
  require @count < block_size
  proved require @has_heights

  @heights[@count] = point.height
  @push(point.position)
}
