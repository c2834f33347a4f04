import vectors { vec3 }
import ./blocks { block_of }
import ./camera { Dots }

// Returns which of the points pass, if each comes in a block of its own, after some out of view.
fn passing(drawn: [(u32, F32)]) -> List<Bool> {
  // There are 2 by 2 cells, each a metre square, and the slab starts at y = 0.
  dots = Dots { diameter: 0.1, max_radius: 0 }
  camera = Camera.section(vec3(0.0, 5000.0, 2.0), vec3(2.0, 5000.0, 0.0), 10_000.0, 2, dots)
  var filter = Sieve.new(camera) else panic("the picture is small")
  drawn.map(((cell, depth)) => {
    var landings = Landings {}, positions = List.filled(77, vec3(9.0, 9.0, 9.0))
    positions.push(vec3(F64(cell % 2) + 0.5, F64(depth), 1.5 - F64(cell / 2)))
    expect filter.project(camera, block_of(positions), edit landings) == 1
    landings.count() == 1
  })
}

test "a point is dropped behind another in its own cell, but not if they tie" {
  expect passing([(1, 50.0), (1, 50.1), (2, 50.1), (1, 50.0), (1, 3.0), (1, 49.0)])
    == [true, false, true, true, true, false]
}

type Cell = u32 where it < 4
type DepthBits = u32 where it < 0x7f80_0000

test "no point is dropped unless a nearer one has passed" (drawn: List<(Cell, u16)>) {
  points = drawn.map(((cell, depth)) => (u32(cell), F32(depth) / 6.6))
  for i, has_passed in passing(points) {
    (cell, depth) = points[i]
    expect has_passed or points[..i].any(other => other.0 == cell and other.1 < depth)
  }
}

test "a grade never rises with depth" (a: DepthBits, b: DepthBits) {
  expect grade(min(a, b)) >= grade(max(a, b))
}
