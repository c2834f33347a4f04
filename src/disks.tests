import random
import vectors { vec3 }
import ./camera { Dots }
import ./depth_buffer { Hit }
import ./image { Frame }
import ./images { bands_of, samples_of }

// The frame is taller than a band, so that dots cross from one to the next.
fn narrow_camera(is_section: Bool, max_radius: camera.Radius) -> Camera {
  dots = Dots { diameter: 3.0, max_radius }
  if is_section {
    return Camera.section(vec3(0.0, 0.0, 20.0), vec3(3.0, 0.0, 0.0), 9.0, 6, dots)
  }

  Camera.view(vec3(0.0, 0.0, 0.0), vec3(0.0, 1.0, 0.0), 90.0, Frame { width: 6, height: 40 }, dots)
}

fn drawn(hits: [Hit], view: Camera) -> List<Sample> {
  var centers = List<Sample>.filled(view.buffer_width() * view.buffer_height(), sample.empty)
  depth_buffer.keep_nearest(edit centers, hits)
  samples_of(stamp(bands_of(centers, view.buffer_width()), view, 1))
}

// The plain version, which asks every point whether it covers the pixel.
fn nearest_covering(x: Int, y: Int, hits: [Hit], view: Camera) -> Sample {
  var nearest: Sample = sample.empty
  for hit in hits {
    across = F64(hit.cell % view.buffer_width() - view.dots.max_radius - x)
    down = F64(hit.cell / view.buffer_width() - view.dots.max_radius - y)
    radius = view.dot_radius(F64(sample.depth(hit.sample)))
    if across * across + down * down <= radius * radius { nearest = min(nearest, hit.sample) }
  }

  nearest
}

type Small = Int where 0 <= it <= 4
data Dot { place: u16, depth: Small, height: Small, behind: Small }

test "stamping the nearest centers is the same as stamping every point" (
  dots: List<Dot>,
  is_section: Bool,
  max_radius: Small,
) {
  view = narrow_camera(is_section, max_radius)
  var hits = List<Hit>()
  for dot in dots {
    cell = Int(dot.place) * 37 % (view.buffer_width() * view.buffer_height())

    // The second point shares the first one's center, and may tie with it.
    hits.push(Hit { cell, sample: sample.of(F32(dot.depth + dot.behind), 2.0) })
    hits.push(Hit { cell, sample: sample.of(F32(dot.depth), F32(dot.height)) })
  }

  expect drawn(hits, view) == List.filled_by(240, i => nearest_covering(i % 6, i / 6, hits, view))
}

test "a dot is round" {
  view = narrow_camera(false, 2)
  picture = drawn([Hit { cell: 4 * view.buffer_width() + 4, sample: sample.of(1.0, 0.0) }], view)
  rows = picture[..36].chunks(6)
    .map(row => row.map(s => if s == sample.empty { "." } else { "#" }).join(""))
  expect rows == ["..#...", ".###..", "#####.", ".###..", "..#...", "......"]
}

test "dots of many sizes hide each other across tiles and bands" (seed: u64) {
  var rng = random.new(seed)
  (width, height) = [(150, 5), (5, 150), (70, 35)][rng.below(3)]
  frame = Frame { width: width - rng.below(5), height: height - rng.below(5) }
  dots = Dots { diameter: 400.0 / F64(frame.width), max_radius: [0, 1, 6, 16, 40][rng.below(5)] }
  view = Camera.view(vec3(0.0, 0.0, 0.0), vec3(0.0, 1.0, 0.0), 90.0, frame, dots)
  hits = List.filled_by(rng.below([4, 40][rng.below(2)]), _ => Hit {
    cell: rng.below(view.buffer_width() * view.buffer_height()),
    sample: sample.of(F32(1 + rng.below(12) * rng.below(12)), F32(rng.below(2))),
  })

  expect drawn(hits, view) == List.filled_by(
    frame.width * frame.height,
    i => nearest_covering(frame.column(i), frame.row(i), hits, view),
  )
}
