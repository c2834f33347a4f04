// Returns which of the points pass, if each comes in a block of its own.
fn passing(points: [(u32, F32)]) -> List<Bool> {
  var filter = Sieve.new(2, 2) else panic("the picture is small")
  points.map(((cell, depth)) => {
    var landings = Landings {}
    (landings.columns[77], landings.rows[77], landings.depths[77]) =
      (cell % 2, cell / 2, depth.bits())
    landings.marks[9] = 1 << 5
    filter.look_up(landings, 64)
    filter.sift(edit landings)
    landings.count() == 1
  })
}

test "a point is dropped behind another in its own cell, but not if they tie" {
  expect passing([(1, 50.0), (1, 50.1), (2, 50.1), (1, 50.0), (1, 3.0), (1, 49.0)])
    == [true, false, true, true, true, false]
}

type Cell = u32 where it < 4
type DepthBits = u32 where it < 0x7f80_0000

test "no point is dropped unless a nearer one has passed" (drawn: List<(Cell, u16)>) {
  points = drawn.map(((cell, depth)) => (u32(cell), F32(depth) / 5.0))
  for i, has_passed in passing(points) {
    (cell, depth) = points[i]
    expect has_passed or points[..i].any(other => other.0 == cell and other.1 < depth)
  }
}

test "a grade never rises with depth" (a: DepthBits, b: DepthBits) {
  expect grade(min(a, b)) >= grade(max(a, b))
}
