import vectors { vec3 }
import ./camera { Dots }
import ./heights { visible }
import ./image { Frame }
import ./images { banded }

fn row_of(points: [(F32, F32)]) -> Image {
  samples = points.map(((depth, height)) => sample.of(depth, height))
  banded(Frame { width: samples.size, height: 1 }, samples)
}

// Paints a section in which a pixel is a centimetre wide, and the ramp runs from 0 to 40 m.
fn painted(image: Image, strength: F64 = 1.0) -> List<List<u8>> {
  dots = Dots { diameter: 0.0, max_radius: 0 }
  view = Camera.section(vec3(0.0, 0.0, 1.0), vec3(1.0, 0.0, 0.0), 50.0, 100, dots)
  heights = Heights { low: 0.0, high: 40.0 }
  List.filled_by(image.frame.width, x => shade(image, x, 0, view, heights, strength).list())
}

test "color follows height, and stops at the ends of the ramp" {
  colors = painted(row_of([(1.0, -9.0), (1.0, 0.0), (1.0, 12.5), (1.0, 40.0), (1.0, 99.0)]))
  expect colors
    == [[164, 120, 88], [164, 120, 88], [54, 170, 146], [255, 244, 190], [255, 244, 190]]
}

test "only the far side of a jump in depth is darkened, and most at its edge" {
  colors =
    painted(row_of(List.filled_by(14, x => (if x < 7 { F32(1.0) } else { F32(9.0) }, F32(40.0)))))
  expect colors.map(color => color[0])
    == [255, 255, 255, 255, 255, 255, 255, 158, 194, 194, 194, 194, 194, 255]
}

test "a larger jump is darker, and a gentle slope is hardly touched" {
  reds = [F32(1.01), 1.2, 30.0].map(depth => painted(row_of([(1.0, 40.0), (depth, 40.0)]))[1][0])
  expect reds == [251, 217, 187]
}

test "a strength of 0 darkens nothing" {
  expect painted(row_of([(1.0, 40.0), (9.0, 40.0)]), 0.0)[1] == [255, 244, 190]
}

test "an empty image is all background, and has no heights" {
  blank = banded(Frame { width: 2, height: 1 }, [sample.empty, sample.empty])
  expect painted(blank) == [[16, 20, 32], [16, 20, 32]]
  expect visible(blank) is none
}

test "a stray point doesn't stretch the ramp" {
  heights = List.filled_by(200, i => (F32(1.0), if i == 7 { F32(900.0) } else { F32(i % 4 - 1) }))
  expect visible(row_of(heights)) == Heights { low: -1.0, high: 2.0 }
}

test "a point with no height is gray, is shaded as usual and has no part in the range" {
  unknown = row_of([(1.0, sample.no_height), (30.0, sample.no_height)])
  expect painted(unknown) == [[128, 128, 128], [94, 94, 94]]
  expect visible(unknown) is none
  expect visible(row_of([(1.0, 2.0), (1.0, sample.no_height)])) == Heights { low: 2.0, high: 2.0 }
}
