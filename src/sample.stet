// What a pixel holds: the depth and the height of a point, packed into one number.
//
// The depth's bits come first, and floats that aren't negative are ordered as their bits are. So
// the smaller of two samples is the nearer one, or at the same depth the lower one. Samples that
// still tie are the same number, which is why the order of the input can't show in a picture.

pub type Sample = Int where 0 <= it <= empty

// No point. Its depth is infinite, so every point is in front of it.
pub const empty = 0x7f80_0000 << 32

// `depth` has to be finite, and not negative.
pub inline fn of(depth: F32, height: F32) -> Sample { Sample(pack(depth, height)) }

// The same for any depth, with no check, for a vector loop that discards the bad ones afterward.
pub inline fn pack(depth: F32, height: F32) -> Int {
  Int.wrap((u64(depth.bits()) << 32) | u64(height.ordered_bits()))
}

pub inline fn depth(sample: Sample) -> F32 { F32.from_bits(u32(sample >> 32)) }

pub inline fn height(sample: Sample) -> F32 { F32.from_ordered_bits(u32.wrap(sample)) }
