import random
import ./blocks { block_of }
import ./depth_buffer { Cursor, Hit }

const no_margin = Dots { diameter: 0.1, max_radius: 0 }
const square = Frame { width: 100, height: 100 }

// The hits that `project` finds, in a buffer that's all one band.
fn projected(camera: Camera, positions: [Position]) -> List<Hit> {
  var landings = Landings {}, hits = List<Hit>()
  for block in positions.chunks(block_size) {
    camera.project(block_of(block), edit landings)
    var cursor = Cursor.new(landings.marks)
    while cursor.next(landings.marks) is some(i) {
      hits.push(Hit {
        cell: Int(landings.rows[i]) * camera.buffer_width() + landings.columns[i],
        sample: sample.of_bits(landings.depths[i], landings.heights[i]),
      })
    }
  }

  hits
}

// The column, row and depth at which a point lands.
fn landing(camera: Camera, x: F64, y: F64, z: F64) -> (Int, Int, F32)? {
  hit = try projected(camera, [vec3(x, y, z)]).first()
  (hit.cell % camera.buffer_width(), hit.cell / camera.buffer_width(), sample.depth(hit.sample))
}

fn looking_at(x: F64, y: F64, z: F64, dots: Dots = no_margin) -> Camera {
  Camera.view(vec3(0.0, 0.0, 0.0), vec3(x, y, z), 90.0, square, dots)
}

// Ten pixels to the metre, looking north.
fn slab(dots: Dots = no_margin) -> Camera {
  Camera.section(vec3(0.0, 0.0, 5.0), vec3(10.0, 0.0, 0.0), 2.0, 100, dots)
}

test "looking north, east is to the right and up is up" {
  camera = looking_at(0.0, 1.0, 0.0)
  expect landing(camera, 0.0, 10.0, 0.0) == (50, 50, 10.0)
  expect landing(camera, 5.1, 10.0, 2.1) == (75, 39, 10.0)
  expect landing(camera, 5.1, 20.0, 2.1) == (62, 44, 20.0)
}

test "looking straight down or up, north is at the top" {
  expect landing(looking_at(0.0, 0.0, -1.0), 5.1, 2.1, -10.0) == (75, 39, 10.0)
  expect landing(looking_at(0.0, 0.0, 1.0), 5.1, 2.1, 10.0) == (24, 39, 10.0)
}

test "nothing behind the eye, at it or outside the frame is seen" {
  (x, y, z) =
    each((0.0, -1.0, 0.0), (0.0, 0.0, 0.0), (1.1, 1.0, 0.0), (0.0, 1.0, -1.1), (0.0, 1e300, 0.0))
  expect landing(looking_at(0.0, 1.0, 0.0), x, y, z) is none
}

test "a point just outside the frame lands in the margin" {
  camera = looking_at(0.0, 1.0, 0.0, Dots { diameter: 0.1, max_radius: 3 })
  expect landing(camera, -10.5, 10.0, 0.0) == (0, 53, 10.0)
  expect landing(camera, -10.7, 10.0, 0.0) is none
}

test "survey coordinates keep their millimetres" {
  eye = vec3(712_000.0, 9_650_000.0, 80.0)
  camera = Camera.view(eye, eye + vec3(1.0, 0.0, 0.0), 90.0, square, no_margin)
  expect landing(camera, 712_000.03125, 9_649_999.999, 80.0) == (51, 50, 0.03125)
}

test "a section shows its slab, with both faces, and nothing else" {
  expect slab().frame == Frame { width: 100, height: 50 }
  expect landing(slab(), 0.05, -1.0, 4.95) == (0, 0, 0.0)
  expect landing(slab(), 9.95, 1.0, 0.05) == (99, 49, 2.0)
  expect landing(slab(), 5.0, each(-1.001, 1.001), 2.0) is none
}

test "a section can run in any direction" {
  camera = Camera.section(vec3(0.0, 0.0, 5.0), vec3(-6.0, 8.0, 0.0), 2.0, 100, no_margin)

  // This is 2.55 m along the line, and 0.5 m beyond it.
  expect landing(camera, -1.93, 1.74, 1.05) == (25, 39, 1.5)
}

// Whole centimetres say exactly where a point is, with no rounding to share with the code.
test "a point lands in the pixel of a section that its decimals put it in" (seed: u64) {
  var rng = random.new(seed)
  (east, north) = [(5, 0), (0, 5), (-5, 0), (0, -5), (3, 4), (-4, 3)][rng.below(6)]
  (x, y, bottom) = (rng.below(10.pow(rng.below(11))), -rng.below(10.pow(10)), rng.below(900) - 99)
  (width, pixel, half, span) =
    (1 + rng.below(9), 1 + rng.below(4), 1 + rng.below(4), 1 + rng.below(12))
  top_left = vec3(F64(x) / 100.0, F64(y) / 100.0, F64(bottom + span) / 100.0)
  bottom_right = vec3(
    F64(5 * x + east * width * pixel) / 500.0,
    F64(5 * y + north * width * pixel) / 500.0,
    F64(bottom) / 100.0,
  )

  camera = Camera.section(top_left, bottom_right, F64(half) / 50.0, width, no_margin)
  rows = span.ceil_div(pixel)
  expect camera.frame == Frame { width, height: rows }
  for _ in 0..100 {
    along = rng.below(width * pixel + 2) - 1
    behind = rng.below(2 * half + 3) - half - 1
    up = rng.below(rows * pixel + 2) - 1
    found = landing(
      camera,
      F64(5 * x + east * along - north * behind) / 500.0,
      F64(5 * y + north * along + east * behind) / 500.0,
      F64(bottom + up) / 100.0,
    )

    if 0 <= along < width * pixel and behind.abs() <= half and 0 <= up < rows * pixel {
      expect found is some((column, row, depth))
        and (column, row) == (along / pixel, rows - 1 - up / pixel)
        and (F64(depth) - F64(behind + half) / 100.0).abs() < 1e-6
    } else {
      expect found is none
    }
  }
}

test "a point that's 2 mm nearer has less depth, in any section that's allowed" (seed: u64) {
  var rng = random.new(seed)
  thickness = Thickness.of(10.0.powi(rng.below(10))) else return
  (x, y) = (F64(rng.below(1_000_000_000)), -F64(rng.below(1_000_000_000)))
  camera = Camera.section(vec3(x, y, 1.0), vec3(x - 6.0, y + 8.0, 0.0), thickness, 1, no_margin)
  for _ in 0..100 {
    behind = (rng.float() - 0.5) * (thickness - 0.004)
    landings = [behind, behind + 0.002].map(away => {
      landing(camera, x - 3.0 - 0.8 * away, y + 4.0 - 0.6 * away, 0.5) else panic("it's in view")
    })

    expect landings[0].2 < landings[1].2
  }
}

test "dots shrink with distance, from their limit" {
  dots = Dots { diameter: 0.4, max_radius: 4 }
  expect looking_at(0.0, 1.0, 0.0, dots).dot_radius(1.0) == 4.0
  expect looking_at(0.0, 1.0, 0.0, dots).dot_radius(5.0).is_near(2.0, 1e-9)
  expect looking_at(0.0, 1.0, 0.0, dots).dot_radius(10.0).is_near(1.0, 1e-9)
  expect slab(dots).dot_radius(0.0) == 2.0
  expect slab(dots).dot_radius(2.0) == 1.0
}

test "a dot of no size doesn't grow far behind the thinnest slab" {
  dots = Dots { diameter: 0.0, max_radius: 1 }
  camera = Camera.section(vec3(0.0, 0.0, 5.0), vec3(10.0, 0.0, 0.0), 5e-324, 100, dots)
  expect camera.dot_radius(each(0.0, 0.26)) == 0.0
}

test "a view that can't be drawn is refused" {
  expect looking_at(0.0, 0.0, 0.0) fails BadView.no_direction
  expect Camera.section(
    vec3(1.0, 1.0, 5.0),
    vec3(1.0, 1.0, 0.0),
    1.0,
    100,
    no_margin,
  ) fails BadView.no_length
  expect Camera.section(
    vec3(0.0, 0.0, 700.0),
    vec3(1.0, 0.0, 0.0),
    1.0,
    100,
    no_margin,
  ) fails BadView.too_tall
}

// The plain version of `project`.
fn project_plainly(camera: Camera, positions: [Position]) -> List<Hit> {
  (columns, rows) = (camera.buffer_width(), camera.buffer_height())
  positions.filter_map(position => {
    offset = position - camera.origin
    var depth = offset.dot(camera.forward), scale = camera.pixels_per_metre
    match camera.lens {
      :perspective => scale /= depth
      :slab(thickness) => {
        if depth.abs() > thickness / 2.0 { return none }
        depth += thickness / 2.0
      }
    }

    if depth < 0.0 { return none }
    column =
      try (offset.dot(camera.right) * scale + F64(columns) / 2.0).floor().to_int(0, columns - 1)
    row = try (offset.dot(camera.down) * scale + F64(rows) / 2.0).floor().to_int(0, rows - 1)
    Hit { cell: row * columns + column, sample: sample.of(F32(depth), F32(position.z)) }
  })
}

test "the vector loop agrees with the plain version" (
  places: List<(i8, i8, i8)>,
  is_section: Bool,
  max_radius: Radius,
) {
  dots = Dots { diameter: 0.1, max_radius }
  camera = if is_section { slab(dots) } else { looking_at(1.0, 3.0, -0.5, dots) }
  positions = places.map(((x, y, z)) => vec3(F64(x) / 8.0, F64(y) / 8.0, F64(z) / 8.0))
  expect projected(camera, positions) == project_plainly(camera, positions)
}
