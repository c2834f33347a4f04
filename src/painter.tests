import random
import vectors { vec3 }
import ./camera { Dots }
import ./image { Frame }
import ./images { banded }

// Sky, a rough surface and scattered points, some of them gray, at a scale that may be far from the
// usual one.
fn scene(frame: Frame, scale: F64, heights: Heights, edit rng: random.Rng) -> Image {
  samples = List<Sample>.filled_by(frame.width * frame.height, _ => {
    height = F32(heights.low + (heights.high - heights.low) * (1.2 * rng.float() - 0.1))
    match rng.below(8) {
      0 => sample.empty
      1 => sample.of(F32(scale * 9.0 * rng.float()), height)
      2 => sample.of(F32(scale * (1.0 + 0.1 * rng.float())), sample.no_height)
      else => sample.of(F32(scale * (1.0 + 0.1 * rng.float())), height)
    }
  })

  banded(frame, samples)
}

fn expect_plain_colors(seed: u64, is_section: Bool) {
  var rng = random.new(seed)
  (dots, side) = (Dots { diameter: 0.0, max_radius: 0 }, [1, 50, 1920, 65_535][rng.below(4)])
  view = if is_section {
    Camera.section(vec3(0.0, 0.0, 1.0), vec3(10.0, 0.0, 0.0), 2.0, side, dots)
  } else {
    Camera.view(
      vec3(0.0, 0.0, 0.0),
      vec3(0.0, 1.0, 0.0),
      60.0,
      Frame { width: side, height: 1 },
      dots,
    )
  }

  low = [0.0, -3.3, 4321.0987, 1e9][rng.below(4)]
  heights = Heights { low, high: low + [40.0, 55.5, 0.01, 8.0, 0.0][rng.below(5)] }
  strength = [1.0, 1.0, 0.0, 0.3, 1000.0, 1e9][rng.below(6)]
  scale = [1.0, 1.0, 30.0, 30.0, 0.01, 1e5, 1e-30, 1e30][rng.below(8)]
  frame = Frame { width: 15 + rng.below(25), height: 1 + rng.below(16) }
  seen = scene(frame, scale, heights, edit rng)
  var y = rng.below(frame.height)
  paint(seen, y, frame.height, view, heights, strength, row => {
    for x in 0..frame.width {
      expect row.chunk(x, 3) == shading.shade(seen, x, y, view, heights, strength)[..]
    }

    y += 1
  })

  expect y == frame.height
}

test "each pixel gets the plain version's color" (seed: u64, is_section: Bool) {
  expect_plain_colors(seed, is_section)
}

test "so does each of enough pixels that some are close to a half" {
  for seed in 0..1000 { expect_plain_colors(u64(seed), seed % 2 == 0) }
}
