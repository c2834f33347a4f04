test "a sample keeps its depth and its height" (millimetres: u32, level: i32) {
  (away, up) = (F32(millimetres) / 1000.0, F32(level) / 1000.0)
  expect depth(of(away, up)) == away
  expect height(of(away, up)) == up
}

test "samples are ordered by depth, and then by height" (a: (u16, i16), b: (u16, i16)) {
  first = of(F32(a.0) / 7.0, F32(a.1) / 7.0)
  second = of(F32(b.0) / 7.0, F32(b.1) / 7.0)
  expect (first < second) == (a < b)
}

test "the farthest point is still in front of nothing" {
  expect of(F32.max_value(), F32.infinity()) < empty
  expect depth(empty) == F32.infinity()
}

test "a point with no height counts as higher than any other, but no farther" {
  expect of(1.0, F32.infinity()) < of(1.0, no_height) < of(1.0000001, -F32.infinity())
  expect height(of(1.0, no_height)).is_nan()
}
