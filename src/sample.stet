// What a pixel holds: the depth and the height of a point, packed into one number.
//
// The depth's bits come first, and floats that aren't negative are ordered as their bits are. So
// the smaller of two samples is the nearer one, or at the same depth the lower one. Samples that
// still tie are the same number, which is why the order of the input can't show in a picture.

pub type Sample = Int where 0 <= it <= empty

// No point. Its depth is infinite, so every point is in front of it.
pub const empty = 0x7f80_0000 << 32

// Stands for the height of a point whose ground is unknown. Its bits are ordered after any
// number's.
pub const no_height = F32.nan()

// `depth` has to be finite, and not negative.
pub inline fn of(depth: F32, height: F32) -> Sample { of_bits(depth.bits(), height.ordered_bits()) }

// The same, from a depth's `bits` and a height's `ordered_bits`, which vectors have worked out.
pub inline fn of_bits(depth: u32, height: u32) -> Sample {
  Sample((u64(depth) << 32) | u64(height))
}

pub inline fn depth(sample: Sample) -> F32 { F32.from_bits(u32(sample >> 32)) }

pub inline fn height(sample: Sample) -> F32 { F32.from_ordered_bits(u32.wrap(sample)) }

// A depth that a point can have. Its sign is clear even if it's 0.
pub spec fn is_depth(depth: F32) -> Bool { depth.bits() < 0x7f80_0000 }

// Of two points, the nearer has the smaller sample, or at the same depth, the lower.
pub proof fn is_ordered(near: F32, near_height: F32, far: F32, far_height: F32) {
  require is_depth(near), is_depth(far)
  claim if near < far { of(near, near_height) < of(far, far_height) }
  claim if near == far and near_height < far_height { of(near, near_height) < of(far, far_height) }
  claim of(far, far_height) < empty
}

pub proof fn keeps_its_parts(away: F32, up: F32) {
  require is_depth(away), not up.is_nan()
  claim depth(of(away, up)) == away
  claim height(of(away, up)) == up
}

pub proof fn smaller_is_no_deeper(near: Sample, far: Sample) {
  require near <= far
  claim 0.0 <= depth(near) <= depth(far)
}
