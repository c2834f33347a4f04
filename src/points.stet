// A batch of measured points. x runs east, y north and z up, in metres.
import vectors { Vec3, vec3 }

// A double, since survey coordinates run to millions of metres and are measured to a millimetre.
pub type Position = Vec3<F64>

// Each axis has a list of its own, so that a loop can work on several points at once.
pub type Points {
  pub readonly xs: List<F64> = [],
  pub readonly ys: List<F64> = [],
  pub readonly zs: List<F64> = [],
} where xs.size == ys.size and ys.size == zs.size

pub fn Points.of(positions: [Position]) -> Points {
  Points { xs: positions.map(p => p.x), ys: positions.map(p => p.y), zs: positions.map(p => p.z) }
}

pub inline fn Points.push(edit self, position: Position) {
  @xs.push(position.x)
  @ys.push(position.y)
  @zs.push(position.z)
}

pub fn Points.reserve(edit self, count: Size) {
  @xs.reserve(count)
  @ys.reserve(count)
  @zs.reserve(count)
}
